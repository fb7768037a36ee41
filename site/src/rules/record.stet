// The tally of each dry season.
import json { Json }
import ./nursery { Departure }
import ./weather { season_days, ticks_per_day }

// The froglets that have left their pools in one season, and the tadpoles that were lost.
pub data Tally { first_day: Int, froglets: Int = 0, lost: Int = 0 }

pub fn Tally.last_day(self) -> Int { @first_day + season_days - 1 }

// `current` is none between seasons, and all through one that an old save had already begun.
pub type Record { pub readonly finished: List<Tally> = [], current: Tally? = none }
pub Record is Json

pub fn Record.new() -> Record { Record {} }

pub fn begins_season(tick: Size) -> Bool {
  weather.is_dry_season(tick) and not weather.is_dry_season(tick - 1)
}

pub fn ends_season(tick: Size) -> Bool {
  weather.is_dry_season(tick) and not weather.is_dry_season(tick + 1)
}

// Whether this could be the record after so many ticks: it lists only seasons that are over, each
// once and in order, and a tally in progress is that of the season under way.
pub spec fn Record.is_up_to(self, tick: Int) -> Bool {
  (every tally in @finished {
    weather.season_day(tally.first_day) == 1 and (tally.first_day + 5) * ticks_per_day <= tick
  })
    and (every i in 1..@finished.size { @finished[i - 1].first_day < @finished[i].first_day })
    and if @current is some(tally) {
      weather.season_day(tally.first_day) == 1
        and (tally.first_day - 1) * ticks_per_day < tick < (tally.first_day + 5) * ticks_per_day
    }
}

// The tally when `tick` is the next to be played, or none if that isn't in a season that's counted.
pub fn Record.so_far(self, tick: Size) -> Tally? {
  if begins_season(tick) { Tally { first_day: weather.day_of(tick) } } else { @current }
}

// Whether each of a tick's departures has been added once to the tally of its season, if it has one
// that's counted, and nothing else has changed. A season is 5,400 ticks of every 16,200.
pub spec fn has_counted(
  before: Record,
  after: Record,
  departures: [Departure],
  tick: Size,
) -> Bool {
  into = tick % 16_200
  if tick < 16_200 or into >= 5400 or (into > 0 and before.current is none) {
    return after == before
  }

  now = (if into == 5399 { after.finished.last() } else { after.current }) else return false
  now.first_day == (tick - into) / 900 + 1
    and now.froglets
      == (before.current?.froglets else 0) + departures.count(it => it.fate is :froglet)
    and now.lost
      == (before.current?.lost else 0) + departures.count(it => it.fate is :starved | :dried_out)
    and if into == 5399 {
      after.finished == before.finished + [now] and after.current is none
    } else {
      after.finished == before.finished
    }
}

// Counts those who left their pools on a tick, and returns the tally if that has finished it.
pub fn Record.count(edit self, departures: [Departure], tick: Size) -> Tally? {
  proved require @is_up_to(tick)
  claim @is_up_to(tick + 1) and has_counted(old self, self, departures, tick)

  var tally = try @so_far(tick)
  tally.froglets += departures.count(it => it.fate is :froglet)
  tally.lost += departures.count(it => it.fate is not :froglet)
  if not ends_season(tick) {
    @current = tally
    return none
  }

  @current = none
  @finished.push(tally)
  tally
}

pub fn Record.best(self) -> Tally? {
  claim (result is none) == @finished.is_empty()
  claim if result is some(best) {
    @finished.has(best) and every other in @finished {
      (other.froglets, best.lost, best.first_day) <= (best.froglets, other.lost, other.first_day)
    }
  }

  @finished.min_by(tally => (-tally.froglets, tally.lost, tally.first_day))
}
