// Every frog that the branch has known, what she likes in a pool, and whose daughter she is.
import json { Json }
import ./plant { Plant }

// How far a pool can be from a frog's ideal and still please her.
pub const depth_leeway = 8
pub const height_leeway = 22

// The pool that a frog likes best. Its height is in decimeters.
pub data Taste { depth_mm: Int, height: Int }

// Strawberry poison frogs come in many colors. Each line here starts with one frog, who finds the
// branch once it has raised `comes_after` froglets.
pub table Line | label: Str   | depth_mm: Int | height: Int | comes_after: Int {
  blue_jeans   | "Blue-jeans" | 24            | 108         | 0
  emerald      | "Emerald"    | 38            | 80          | 1
  golden       | "Golden"     | 14            | 150         | 4
  azure        | "Azure"      | 30            | 142         | 8
}

pub fn Taste.likes_depth(self, depth_mm: Int) -> Bool {
  (depth_mm - @depth_mm).abs() <= depth_leeway
}

pub fn Taste.likes_height(self, height: Int) -> Bool { (height - @height).abs() <= height_leeway }

pub fn Taste.likes(self, plant: Plant) -> Bool {
  claim result
    == (@depth_mm - 8 <= plant.depth_mm() <= @depth_mm + 8
      and @height - 22 <= plant.height() <= @height + 22)

  @likes_depth(plant.depth_mm()) and @likes_height(plant.height())
}

// How far a pool is from her ideal, counting the whole of either leeway the same.
pub fn Taste.misfit(self, plant: Plant) -> Int {
  (plant.depth_mm() - @depth_mm).abs() * height_leeway
    + (plant.height() - @height).abs() * depth_leeway
}

// `since` is the tick at which she left her pool, or found the branch.
pub data Frog { line: Line, taste: Taste, mother: Size?, generation: Int, since: Int }

// A frog is known by her place in `frogs`. They come to the branch to breed in that order, so
// nobody is passed over, and the first `returned` of them have had their turn or are having it.
pub type Family { pub readonly frogs: List<Frog> = [], pub readonly returned: Size = 0 }
  claim @returned <= @frogs.size
  // Every daughter has her mother's preferences for depth and height.
  claim every id in 0..@frogs.size {
    if @frogs[id].mother is some(mother) { mother < id and takes_after(@frogs[id], @frogs[mother]) }
  }

pub Family is Json

spec fn takes_after(daughter: Frog, mother: Frog) -> Bool {
  daughter.taste == mother.taste
    and daughter.line == mother.line
    and daughter.generation == mother.generation + 1
}

pub fn Family.new() -> Family { Family {} }

pub fn Family.found(edit self, line: Line, tick: Int) {
  taste = Taste { depth_mm: line.depth_mm, height: line.height }
  @frogs.push(Frog { line, taste, mother: none, generation: 1, since: tick })
}

// Records a froglet that has left her pool, and returns her id.
pub fn Family.add_daughter(edit self, mother: Size, tick: Int) -> Size {
  require mother < @frogs.size
  claim result == old @frogs.size and @frogs[result].mother == mother
  claim @frogs[result].since == tick
  claim @frogs[..result] == old @frogs and @returned == old @returned

  parent = @frogs[mother]
  @frogs.push(Frog { ..parent, mother, generation: parent.generation + 1, since: tick })
  @frogs.size - 1
}

// How many ticks a frog spends in the forest before she's ready to breed.
pub const ticks_to_grow_up = 500

pub spec fn Family.is_ready(self, id: Size, tick: Int) -> Bool {
  id < @frogs.size and (@frogs[id].mother is none or @frogs[id].since + ticks_to_grow_up <= tick)
}

pub fn Family.is_anyone_ready(self, tick: Int) -> Bool {
  claim result == @is_ready(@returned, tick)

  next = @frogs.get(@returned) else return false
  next.mother is none or tick - next.since >= ticks_to_grow_up
}

// Calls the next frog to the branch, if she's ready.
pub fn Family.call_next(edit self, tick: Int) -> Size? {
  claim @frogs == old @frogs
  claim match result {
    some(id) => id == old @returned and @returned == id + 1 and @is_ready(id, tick)
    none => @returned == old @returned and not @is_anyone_ready(tick)
  }

  if not @is_anyone_ready(tick) { return none }
  @returned += 1
  @returned - 1
}

pub fn Family.froglet_count(self) -> Int { @frogs.count(frog => frog.mother is not none) }

pub fn Family.daughter_count(self, id: Size) -> Int {
  claim (result > 0) == any frog in @frogs { frog.mother == id }

  @frogs.count(frog => frog.mother == id)
}

// The mother of each froglet so far, in order.
pub spec fn Family.births(self) -> [Size] { @frogs.filter_map(frog => frog.mother) }
