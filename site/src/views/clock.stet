// The day, the forecast, and the buttons that pause and hurry time.
import icons { Icon }
import ../game { Speed }
import ../rules/weather { Weather }
import ../saving

pub view Forecast() {
  live today = weather.day_of(game.world.tick)

  <ol class="forecast" aria-label="Forecast">
    for ahead in 0..3 {
      sky = weather.on_day(@today + ahead)
      <li class.dry={sky is :dry | :mist}>
        <WeatherIcon sky={sky}/>
        <span><small>"Day {@today + ahead} "</small>{sky.label}</span>
      </li>
    }
  </ol>
}

view WeatherIcon(sky: Weather) {
  match sky {
    :showers => <Icon name={icons.cloud_sun_rain}/>
    :downpour => <Icon name={icons.cloud_rain_wind}/>
    :drizzle => <Icon name={icons.cloud_drizzle}/>
    :dry => <Icon name={icons.sun}/>
    :mist => <Icon name={icons.haze}/>
  }
}

pub view SpeedButtons() {
  <div class="segmented" role="group" aria-label="Speed">
    <button aria-label="Pause" aria-pressed={game.is_paused} on.click={saving.toggle_pause()}>
      <Icon name={icons.pause}/>
    </button>
    for speed in Speed.all {
      <button
        aria-pressed={not game.is_paused and game.speed == speed}
        on.click={saving.play_at(speed)}
      >
        {speed.label}
      </button>
    }
  </div>
}
