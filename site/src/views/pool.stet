// The selected pool: a close-up, its figures, its tadpole, and controls that need no dragging.
import browser
import icons { Icon }
import ../draw/scene
import ../game
import ../keys
import ../rules/garden { Way }
import ../rules/nursery { Tadpole }
import ../rules/plant { Kind }
import ../rules/weather
import ../rules/wicks
import ../slider
import ../words
import ./painting

pub view PoolPanel() {
  live tadpole = game.world.colony.nursery.tadpoles.get(game.selected)

  <section class="pool">
    <header>
      <h2>"Pool {words.pool_letter(game.selected)}"</h2>
      <select
        aria-label="Kind"
        disabled={@tadpole is not none}
        value={game.selected_plant.kind}
        on.change={game.set(game.selected, :kind(value))}
        on.keydown={keys.stop_picking_by_letter(event)}
      >
        for kind in Kind.all {
          <option value={kind.name}>{kind.label}</option>
        }
      </select>
      <button class="ghost icon" aria-label="Previous pool" on.click={game.select_next(-1)}>
        <Icon name={icons.chevron_left}/>
      </button>
      <button class="ghost icon" aria-label="Next pool" on.click={game.select_next(1)}>
        <Icon name={icons.chevron_right}/>
      </button>
    </header>
    <div class="portrait">
      <canvas
        id="close-up"
        class.parched={game.is_dry_season}
        width="280"
        height="280"
        aria-hidden="true"
        on.mount={await painting.keep_moving(element, paint_close_up)}
      ></canvas>
      <Facts/>
    </div>
    <div class="tenant">
      if @tadpole is some(tadpole) { <Tenant tadpole={tadpole}/> } else { <Vacancy/> }
    </div>
    <Controls/>
  </section>
}

fn paint_close_up(pen: CanvasRenderingContext2D) {
  scene.paint_close_up(pen, game.world, game.selected, game.fraction)
}

view Facts() {
  live it = game.selected_plant
  live today = weather.on_day(weather.day_of(game.world.tick))
  live loss = F64(weather.evaporation(@it, @today)) / F64(plant.drops_per_mm)

  <dl class="facts">
    <dt>"Depth"</dt>
    <dd>"{@it.depth_mm()} of {@it.capacity() / plant.drops_per_mm} mm"</dd>
    <dt>"Height"</dt>
    <dd>"{words.meters(@it.height())} m"</dd>
    <dt>"Filled by"</dt>
    <dd>{words.sources(game.world.garden, game.selected)}</dd>
    <dt>"Spills to"</dt>
    <dd>
      if game.world.garden.pool_below(game.selected) is some(below) {
        "pool {words.pool_letter(below)}"
      } else {
        "the ground"
      }
    </dd>
    <dt>"Dries by"</dt>
    <dd>
      "{@loss.to_fixed(0)} mm a day"
      if @today == :mist { ", " <span class="warning">"twice as fast"</span> }
    </dd>
  </dl>
}

view Tenant(tadpole: Tadpole) {
  <p>
    "{words.frog_name(tadpole.mother)}’s tadpole is "
    if game.selected_plant.water == 0 {
      <strong class="danger">"stranded, and needs water"</strong>
    } else if game.selected_plant.depth_mm() < nursery.cramped_mm {
      "{nursery.appetite(tadpole.hunger).label}, but short of water"
    } else {
      {nursery.appetite(tadpole.hunger).label}
    }
    "."
  </p>
  <label>
    "Hunger"
    <meter
      max={nursery.most_hunger}
      low="499"
      high="799"
      optimum="0"
      value={tadpole.hunger}
    ></meter>
    <span id="hunger">{words.percent(tadpole.hunger, nursery.most_hunger)}</span>
  </label>
  <label>
    "Grown"
    <meter max={nursery.full_grown} value={tadpole.growth}></meter>
    <span id="grown">{words.percent(tadpole.growth, nursery.full_grown)}</span>
  </label>
}

view Vacancy() {
  <p>"No tadpole lives here."</p>
  if game.followed is some(frog) {
    taste = game.world.colony.family.frogs[frog.id].taste
    <p>{words.verdict(words.frog_name(frog.id), taste, game.selected_plant)}</p>
  }
}

view Controls() {
  live it = game.selected_plant

  <div class="controls">
    // This isn't on the slider, since an element that has both handlers captures the pointer.
    <label on.pointermove={slider.follow(event)}>
      "Tilt"
      <input
        type="range"
        aria-label="Tilt"
        min={-plant.most_tilt}
        max={plant.most_tilt}
        step={plant.tilt_step}
        value={@it.tilt}
        on.input={slider.slide_to(value)}
        on.pointerdown={slider.press(event)}
      />
      <span id="tilt">{words.tilt(@it.tilt)}</span>
    </label>
    <div class="nudges" role="group" aria-label="Move">
      "Move"
      for way in Way.all {
        <button class="small" aria-label="Move {way.name}" on.click={game.nudge(way)}>
          {way.arrow}
        </button>
      }
    </div>
    <WickControl/>
  </div>
}

view WickControl() {
  live wick = wicks.on_pool(game.world.garden, game.world.colony.nursery, game.selected)

  <div class="wick">
    "Wick"
    <span id="wick" class.filling={@wick is some(:filling(_))}>
      {@wick.map(doing => words.wick(doing)) else "None."}
    </span>
    <button class="small" on.click={game.toggle_wick()}>
      if @wick is none { "Hang a wick" } else { "Take it off" }
    </button>
  </div>
}
