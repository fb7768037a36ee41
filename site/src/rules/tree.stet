// The shape of the tree, and how a frog gets about on it. Positions are in the picture's units,
// with y pointing down.
import json { Json }

pub const width = 1100
pub const height = 720

// A frog can change limbs only by the trunk or by the liana.
pub const trunk_x = 70
pub const liana_x = 690

// What it costs a frog to climb from one limb to the next.
pub const storey = 145

// The limbs are numbered upward from 1. Number 0 is the forest floor, below the picture.
pub const top_limb = 4
pub type Limb = Int where 1 <= it <= top_limb

// Nothing is planted close to the trunk, where the frogs keep their eggs.
pub const first_perch_x = 280
pub const last_perch_x = 1000
pub type PerchX = Int where first_perch_x <= it <= last_perch_x

// A place where a bromeliad can grow.
pub data Perch { limb: Limb, x: PerchX }
pub Perch is Json

// A place where a frog can be. She's on a limb when `climbed` is a whole number of storeys.
pub data Spot { x: Int, climbed: Int } where 0 <= x <= width and 0 <= climbed <= top_limb * storey
pub Spot is Json

pub spec fn is_on_limb(spot: Spot) -> Bool { spot.climbed % storey == 0 }

pub spec fn is_on_wood(spot: Spot) -> Bool {
  is_on_limb(spot) or spot.x == trunk_x or spot.x == liana_x
}

// Whether a frog can get from one spot to the other by going at most `pace` along a limb, or up or
// down the trunk or the liana.
pub spec fn is_hop(from: Spot, to: Spot, pace: Int) -> Bool {
  from == to
    or (from.climbed == to.climbed and is_on_limb(from) and (from.x - to.x).abs() <= pace)
    or (from.x == to.x
      and (from.x == trunk_x or from.x == liana_x)
      and (from.climbed - to.climbed).abs() <= pace)
}

// The upper edge of a limb, which rises gently away from the trunk and wanders a little.
pub fn limb_y(limb: Int, x: Int) -> Int {
  wander = (F64(x) / 165.0 + F64(limb) * 2.1).sin() * 11.0
  820 - limb * storey - x / 40 + wander.to_int_clamped(-11, 11)
}

pub fn Perch.y(self) -> Int { limb_y(@limb, @x) }
pub fn Perch.spot(self) -> Spot { Spot { x: @x, climbed: @limb * storey } }

// How high a point of the picture is above the forest floor, in decimeters, and the reverse.
pub fn height_at(y: Int) -> Int { (1000 - y) / 5 }
pub fn y_at(decimeters: Int) -> Int { 1000 - decimeters * 5 }

// The perch that's closest to a point of the picture.
pub fn perch_near(x: Int, y: Int) -> Perch {
  along = x.clamp(first_perch_x, last_perch_x)
  var nearest = Perch { limb: 1, x: along }
  for limb in 2..=top_limb {
    if (limb_y(limb, along) - y).abs() < (nearest.y() - y).abs() { nearest.limb = limb }
  }

  nearest
}

pub fn Spot.y(self) -> Int {
  below = limb_y(@climbed / storey, @x)
  above = limb_y(@climbed / storey + 1, @x)
  below + (above - below) * (@climbed % storey) / storey
}

fn walk_by(ladder_x: Int, from: Spot, to: Spot) -> Int {
  (from.x - ladder_x).abs() + (ladder_x - to.x).abs()
}

// Whichever of the trunk and the liana makes the shorter walk. A tie goes to the nearer one, so
// that a frog who's halfway up one of them stays on it.
fn ladder_between(from: Spot, to: Spot) -> Int {
  by_trunk = walk_by(trunk_x, from, to)
  by_liana = walk_by(liana_x, from, to)
  is_trunk_nearer = (from.x - trunk_x).abs() <= (from.x - liana_x).abs()
  if by_trunk < by_liana or (by_trunk == by_liana and is_trunk_nearer) { trunk_x } else { liana_x }
}

// How far a frog has to go, keeping to the wood.
pub fn distance(from: Spot, to: Spot) -> Int {
  claim result >= 0 and (result == 0) == (from == to)
  claim result >= (from.x - to.x).abs() + (from.climbed - to.climbed).abs()

  if from.climbed == to.climbed { return (from.x - to.x).abs() }
  walk_by(ladder_between(from, to), from, to) + (from.climbed - to.climbed).abs()
}

// Where a frog is after going at most `pace` along the shortest way.
pub fn Spot.toward(self, goal: Spot, pace: Size) -> Spot {
  // She always gets closer, and there are no short cuts.
  claim self == goal or pace == 0 or distance(result, goal) < distance(self, goal)
  claim distance(result, goal) >= distance(self, goal) - pace
  claim if is_on_wood(self) and is_on_limb(goal) {
    is_hop(self, result, pace) and is_on_wood(result)
  }

  if @climbed == goal.climbed { return Spot { ..self, x: approach(@x, goal.x, pace) } }
  ladder_x = ladder_between(self, goal)
  if @x != ladder_x { return Spot { ..self, x: approach(@x, ladder_x, pace) } }
  Spot { ..self, climbed: approach(@climbed, goal.climbed, pace) }
}

// Spots along the way that a frog would take, ending at `to`. They're spaced from that end, so they
// keep still as she hops along them. The way has to be followed from her end, though, since the way
// back may be by the other ladder.
pub fn trail(from: Spot, to: Spot, spacing: Size) -> List<Spot> {
  require spacing > 0
  claim if is_on_wood(from) and is_on_limb(to) {
    every dot in result { is_on_wood(dot) }
  }

  var dots = List<Spot>(), dot = from
  while dot != to {
    dot = dot.toward(to, (distance(dot, to) - 1) % spacing + 1)
    dots.push(dot)
  }

  dots
}

fn approach(from: Int, to: Int, pace: Size) -> Int { to.clamp(from - pace, from + pace) }
