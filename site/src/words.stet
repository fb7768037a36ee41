// Names and figures, as the page says them.
import ./rules/family { Family, Frog, Taste, depth_leeway, height_leeway }
import ./rules/garden { Garden }
import ./rules/history { Change }
import ./rules/journal { Event }
import ./rules/mother { Mother }
import ./rules/plant { Plant }
import ./rules/record { Tally }
import ./rules/weather
import ./rules/wicks { Wick }

const names: List<Text> = [
  "Pumi", "Lluvia", "Gota", "Mora", "Chispa", "Luna", "Canela", "Nube", "Flor", "Brisa", "Perla",
  "Miel", "Selva", "Rocío", "Uva", "Alba", "Menta", "Coco", "Yuca", "Lima", "Niebla", "Pepita",
  "Tila", "Ceiba",
]

// Once the names run out, they come round again with a number.
pub fn frog_name(id: Size) -> Text {
  name = names[id % names.size]
  if id < names.size { name } else { "{name} {id / names.size + 1}" }
}

pub fn pool_letter(pool: Size) -> Text { "{Char(u8(65 + pool % 26))}" }

pub fn meters(decimeters: Int) -> Text { (F64(decimeters) / 10.0).to_fixed(1) }

pub fn seconds(ticks: Int) -> Text { "{ticks / weather.ticks_per_second} s" }

pub fn percent(part: Int, whole: Int) -> Text { "{part * 100 / whole}%" }

pub fn tilt(degrees: Int) -> Text {
  if degrees == 0 { return "upright" }
  "{degrees.abs()}° {if degrees < 0 { "left" } else { "right" }}"
}

// What fills a pool, such as "rain, pool A".
pub fn sources(garden: Garden, pool: Size) -> Text {
  var found = List<Text>()
  if weather.is_rained_on(garden, pool) { found.push("rain") }
  for other in 0..garden.plants.size {
    if garden.pool_below(other) == pool { found.push("pool {pool_letter(other)}") }
  }

  if found.is_empty() { "stray drops" } else { found.join(", ") }
}

pub fn wick(doing: Wick) -> Text {
  match doing {
    :filling(below) => "Filling pool {pool_letter(below)}."
    :resting(:tadpole) => "Resting: a tadpole lives here."
    :resting(:dry) => "Resting: this pool is dry."
    :resting(:over_ground) => "Resting: it would drip to the ground."
    :resting(:nearly_full(below)) => "Resting: pool {pool_letter(below)} is full, or nearly."
  }
}

pub fn undo(change: Change) -> Text {
  deed = match change.was {
    :place(_) => "the move of"
    :tilt(_) => "the tilt of"
    :kind(_) => "the swap of"
    :wick(false) => "hanging a wick on"
    :wick(true) => "taking the wick off"
  }

  "Undo {deed} pool {pool_letter(change.pool)}"
}

// Why a plant isn't as it was before a change, though that has just been undone.
pub fn undo_hindrance(change: Change, plant: Plant) -> Text? {
  letter = pool_letter(change.pool)
  match change.was {
    :kind(kind) if kind != plant.kind =>
      "A tadpole lives in pool {letter}, so it can’t be swapped back."
    :place(perch) if perch.limb != plant.perch.limb =>
      "There’s no room for pool {letter} on its old limb, so it stays here."
    :place(perch) if perch != plant.perch =>
      "Pool {letter}’s old place is taken, so it’s as close as it can be."
    else => none
  }
}

pub fn descent(frog: Frog) -> Text {
  mother = frog.mother else return "{frog.line.label}, first of her line"
  "{frog.line.label}, daughter of {frog_name(mother)}"
}

pub fn taste(liked: Taste) -> Text {
  "{liked.depth_mm - depth_leeway}–{liked.depth_mm + depth_leeway} mm deep, "
    + "{meters(liked.height - height_leeway)}–{meters(liked.height + height_leeway)} m up"
}

// What a frog thinks of a pool.
pub fn verdict(name: Str, liked: Taste, plant: Plant) -> Text {
  var faults = List<Text>()
  if not liked.likes_depth(plant.depth_mm()) {
    faults.push(if plant.depth_mm() < liked.depth_mm { "too shallow" } else { "too deep" })
  }

  if not liked.likes_height(plant.height()) {
    faults.push(if plant.height() < liked.height { "too low" } else { "too high" })
  }

  if faults.is_empty() { "{name} likes it." } else { "It’s {faults.join(" and ")} for {name}." }
}

pub fn errand(frog: Mother) -> Text {
  match frog.errand {
    :resting => "Eating ants at home"
    :carrying(pool) => "Carrying a tadpole to pool {pool_letter(pool)}"
    :feeding => "Taking an egg to pool {pool_letter(frog.memory.round[0].pool)}"
    :going_home => "Going home"
    :leaving => "Leaving for the forest"
  }
}

pub fn tally(counted: Tally) -> Text {
  lost = if counted.lost == 0 { "none" } else { "{counted.lost}" }
  "{counted.froglets.with_noun("froglet", "froglets")}, {lost} lost"
}

pub fn event(happened: Event, family: Family) -> Text {
  match happened {
    :arrived(frog) if family.frogs[frog].mother is none => "{frog_name(frog)} has found the branch."
    :arrived(frog) => "{frog_name(frog)} has come back to raise her own."
    :retired(frog) => "{frog_name(frog)} is leaving, to make room for another."
    :housed(mother, pool) => "{frog_name(mother)} left a tadpole in pool {pool_letter(pool)}."
    :found_taken(mother, pool) =>
      "{frog_name(mother)} found pool {pool_letter(pool)} already taken."
    :emerged(froglet, pool) =>
      "{frog_name(froglet)} has climbed out of pool {pool_letter(pool)}, a froglet!"
    :died(mother, pool, fate) => {
      cause = if fate is :starved { "starved" } else { "dried out" }
      "{frog_name(mother)}’s tadpole in pool {pool_letter(pool)} has {cause}."
    }
    :season_began => "The dry season has begun."
    :season_ended(some(counted)) => "The dry season is over: {tally(counted)}."
    :season_ended(none) => "The dry season is over. It wasn’t counted."
  }
}

expect frog_name(0) == "Pumi" and frog_name(25) == "Lluvia 2"
expect pool_letter(2) == "C" and meters(86) == "8.6" and tilt(-15) == "15° left"
