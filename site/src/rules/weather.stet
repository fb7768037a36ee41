// The clock, the rain and the sun. Nothing here is random, so a game plays the same way each time.
import ./garden { Garden, catcher }
import ./garden_rules { are_arranged_alike }
import ./nursery { Nursery }
import ./plant { Plant }
import ./tree
import ./wicks

pub const ticks_per_second = 20
pub const ticks_per_day = 45 * ticks_per_second

// A day's rain starts in the morning and lasts for `rain_ticks`. `rain` is in drops a tick.
pub table Weather | label: Str | rain_ticks: Int | rain: Int {
  showers         | "Showers"  | 320             | 3
  downpour        | "Downpour" | 460             | 5
  drizzle         | "Drizzle"  | 420             | 1
  dry             | "Dry"      | 0               | 0
  mist            | "Mist"     | 120             | 1
}

const week: List<Weather> = [:showers, :showers, :drizzle, :downpour, :showers, :dry]

// An opening in the canopy, which lets in most of the rain, and the sun.
pub data Gap { left: Int, right: Int }
pub const gaps: List<Gap> = [Gap { left: 310, right: 440 }, Gap { left: 850, right: 960 }]

// Days are numbered from 1.
pub fn day_of(tick: Int) -> Int { tick / ticks_per_day + 1 }

// Every eighteen days but the first eighteen begin with a dry season.
const cycle_days = 18
pub const season_days = 6

// Which day of a dry season this is, from 1, or none if it's between seasons.
pub fn season_day(day: Int) -> Int? {
  claim result == if day >= 19 and (day - 19) % 18 < 6 { some((day - 19) % 18 + 1) } else { none }

  if day <= cycle_days { return none }
  number = (day - 1) % cycle_days + 1
  if number <= season_days { number } else { none }
}

// How many days off the next dry season is.
pub fn days_to_season(day: Int) -> Int {
  claim if day >= 1 { 1 <= result <= 18 and (day + result - 19) % 18 == 0 }

  cycle_days - (day - 1) % cycle_days
}

pub fn is_dry_season(tick: Int) -> Bool { season_day(day_of(tick)) is not none }

pub fn on_day(day: Int) -> Weather {
  claim (result == :mist) == (season_day(day) is not none)

  if season_day(day) is none { week[(day - 1).floor_mod(week.size)] } else { :mist }
}

pub fn rain_at(tick: Int) -> Int {
  today = on_day(day_of(tick))
  if tick % ticks_per_day < today.rain_ticks { today.rain } else { 0 }
}

pub fn is_under_gap(plant: Plant) -> Bool {
  gaps.any(gap => gap.left - 10 <= plant.mouth_x() <= gap.right + 10)
}

// Whether any of the rain from a gap reaches a pool, without another plant catching it first.
pub fn is_rained_on(garden: Garden, pool: Size) -> Bool {
  plant = garden.plants[pool]
  for gap in gaps {
    left = max(gap.left, plant.mouth_x() - plant.kind.mouth)
    right = min(gap.right - 1, plant.mouth_x() + plant.kind.mouth)
    for x in left..=right {
      if catcher(garden.plants, x, 0, tree.height) == pool { return true }
    }
  }

  false
}

// In drops a day. A pool dries faster if it's wide, high up or in the sun, and on a dry or misty
// day.
pub fn evaporation(plant: Plant, today: Weather) -> Int {
  var drops = plant.kind.mouth * (5 + plant.perch.limb) / 13
  if is_under_gap(plant) { drops += drops / 4 }
  if today == :dry { drops += drops / 2 }
  if today == :mist { drops *= 2 }
  drops
}

pub proof fn mist_dries_twice_as_fast(plant: Plant, rainy: Weather) {
  require rainy is :showers | :downpour | :drizzle
  claim evaporation(plant, :mist) == 2 * evaporation(plant, rainy)
}

// It rains what the forecast says, and at most one stray drop besides.
pub spec fn has_rained(before: Garden, after: Garden, tick: Int) -> Bool {
  0 <= after.fallen - before.fallen - rain_at(tick) <= min(rain_at(tick), 1)
}

// A pool that has a tadpole, or has no wick, loses water only as the weather dries it.
pub spec fn spares_tadpoles(before: Garden, after: Garden, nursery: Nursery, tick: Int) -> Bool {
  every pool, was in before.plants {
    dried = if is_due(tick, evaporation(was, on_day(day_of(tick)))) { 1 } else { 0 }
    if nursery.tadpoles.has(pool) or not was.has_wick {
      after.plants[pool].water >= was.water - dried
    }
  }
}

// Gives the garden one tick: it rains, the pools dry, the wicks draw, and what's in the air falls.
pub fn pass(edit garden: Garden, nursery: Nursery, tick: Int) {
  claim are_arranged_alike(old garden.plants, garden.plants)
  claim garden.evaporated - old garden.evaporated <= garden.plants.size
  claim has_rained(old garden, garden, tick)
  claim spares_tadpoles(old garden, garden, nursery, tick)

  // Water that's in the air falls once a tick, and the wicks have one turn.
  claim Garden.let_fall.calls.size == 1
  claim wicks.draw.calls.size == 1

  for _ in 0..rain_at(tick) {
    garden.rain(gap_x(scatter(garden.fallen)), -scatter(garden.fallen + 1) % 32)
  }

  // A little of the rain finds its way through the leaves.
  if rain_at(tick) > 0 and tick % 3 == 0 { garden.rain(scatter(tick) % tree.width, 30) }

  today = on_day(day_of(tick))
  for pool in 0..garden.plants.size {
    invariant garden.evaporated - old garden.evaporated <= pool
    invariant are_arranged_alike(old garden.plants, garden.plants)
    invariant every later in pool..garden.plants.size {
      garden.plants[later] == old garden.plants[later]
    }

    invariant spares_tadpoles(old garden, garden, nursery, tick)

    if is_due(tick, evaporation(garden.plants[pool], today)) { garden.evaporate(pool) }
  }

  wicks.draw(edit garden, nursery, tick)
  garden.let_fall()
}

// Whether something that happens evenly through the day happens on this tick.
fn is_due(tick: Int, times_a_day: Int) -> Bool {
  (tick + 1) * times_a_day / ticks_per_day > tick * times_a_day / ticks_per_day
}

fn gap_x(number: Int) -> Int {
  gap = gaps[number % gaps.size]
  gap.left + number / gaps.size % (gap.right - gap.left)
}

// A number that looks random, but is always the same for the same seed.
pub fn scatter(seed: Int) -> Size {
  var bits = u32.wrap(seed) *% 2654435761
  bits = (bits ^ (bits >> 15)) *% 2246822519
  Int(bits ^ (bits >> 13))
}
