// A mother's day. From home, she carries a tadpole to a pool if she can, makes a round of the rest,
// and goes home again to eat.
import json { Json }
import ./conduct
import ./family { Taste }
import ./journal { Journal }
import ./memory { Memory, Note }
import ./nursery { Nursery }
import ./plant { Plant }
import ./tree { Spot }

pub const clutch_size = 3

// How far she hops in a tick, and how many ticks she spends at a pool or at home.
pub const pace = 5
pub const ticks_at_pool = 22
pub const ticks_at_home = 40

// Frogs arrive and leave by the foot of the trunk.
pub const forest_floor = Spot { x: tree.trunk_x, climbed: 0 }

pub type Errand = resting | carrying(pool: Size) | feeding | going_home | leaving

// `clutch` counts the tadpoles that she has yet to house, including any that's on her back.
pub type Mother {
  pub readonly id: Size,
  pub readonly home: Spot,
  pub readonly spot: Spot = forest_floor,
  pub readonly errand: Errand = :going_home,
  pub readonly pause: Int = 0,
  pub readonly clutch: Int = clutch_size,
  pub readonly has_rider: Bool = false,
  pub readonly memory: Memory = Memory(),
}
  // She never sets out with a tadpole for a pool that she believes is occupied.
  claim if @errand is :carrying(pool) { not @memory.believes_occupied(pool) }
  // She's out feeding for just as long as her round has stops left.
  claim (@errand is :feeding) == not @memory.round.is_empty()
  claim 0 <= @clutch <= clutch_size and if @errand is :carrying(_) { @clutch > 0 and @has_rider }
  // She never leaves while she has a tadpole to feed.
  claim if @errand is :leaving { not @memory.has_brood() }
  // She keeps to the wood.
  claim tree.is_on_wood(@spot) and tree.is_on_limb(@home)
  claim if @errand is :resting { @spot == @home }

pub Mother is Json

pub fn Mother.new(id: Size, home: Spot) -> Mother {
  proved require tree.is_on_limb(home)

  Mother { id, home }
}

// The pool that's closest to her taste, of those that she likes and doesn't believe are occupied.
pub fn choose_pool(taste: Taste, memory: Memory, plants: [Plant]) -> Size? {
  claim match result {
    some(pool) => conduct.is_best(pool, taste, memory, plants)
    none => every pool in 0..plants.size { not conduct.will_do(pool, taste, memory, plants) }
  }

  var best: Size? = none
  for pool, plant in plants {
    if not taste.likes(plant) or memory.believes_occupied(pool) { continue }
    if best is some(rival) and taste.misfit(plants[rival]) <= taste.misfit(plant) { continue }
    best = pool
  }

  best
}

pub fn Mother.destination(self, plants: [Plant]) -> Spot {
  match @errand {
    :resting | :going_home => @home
    :carrying(pool) => plants[pool].perch.spot()
    :feeding => plants[@memory.round[0].pool].perch.spot()
    :leaving => forest_floor
  }
}

// Whether every pool that she means to visit is among the first `pool_count`.
pub fn Mother.keeps_within(self, pool_count: Int) -> Bool {
  @memory.round.all(note => note.pool < pool_count)
    and @memory.visited.all(note => note.pool < pool_count)
    and not (@errand is :carrying(pool) and pool >= pool_count)
}

// Lives one tick of her life.
pub fn Mother.act(
  edit self,
  taste: Taste,
  plants: [Plant],
  edit nursery: Nursery,
  edit journal: Journal,
  tick: Int,
) {
  proved require conduct.remembers_her_own(self, nursery)
  claim conduct.remembers_her_own(self, nursery)
  claim if (old self).keeps_within(plants.size) { @keeps_within(plants.size) }
  claim every entry in journal.entries {
    old journal.entries.has(entry) or entry.event is :housed(_, _) | :found_taken(_, _)
  }

  // How she moves, chooses, learns and remembers.
  claim conduct.behaves(old self, self, taste, plants, tick)
  claim conduct.gets_on(old self, self, plants)

  // What she does at the pool that she's looking into, where she never displaces a tadpole. She
  // touches no other.
  spec seen = conduct.pool_in_sight(old self, plants)
  claim if seen is some(pool) {
    (found, left) = (old nursery.tadpoles.get(pool), nursery.tadpoles.get(pool))
    @spot == plants[pool].perch.spot()
      and conduct.tends(old self, taste.likes(plants[pool]), found, left, tick)
      and conduct.notes_what_she_saw(old self, self, pool, found, left, tick)
  }

  claim every pool: Size {
    seen == pool or nursery.tadpoles.get(pool) == old nursery.tadpoles.get(pool)
  }

  // No tadpole is lost on the way from her clutch to a pool.
  claim @clutch + nursery.tadpoles.size == old @clutch + old nursery.tadpoles.size

  // She never leaves a new tadpole hungry, and she notes the 30% that she found. The claims above
  // take those figures from the code's constants, so these are written out.
  claim every pool, tadpole in nursery.tadpoles {
    old nursery.tadpoles.has(pool)
      or (tadpole.hunger == 0
        and @memory.visited.last() == Note { pool, hunger: 300, seen_at: tick })
  }

  if @pause > 0 {
    @pause -= 1
  } else if @spot != @destination(plants) {
    @spot = @spot.toward(@destination(plants), pace)
  } else {
    match @errand {
      :resting => @set_out(taste, plants, tick)
      :carrying(pool) => @look_into(pool, taste, plants, edit nursery, edit journal, tick)
      :feeding => @feed(edit nursery, tick)
      :going_home => @rest()
      :leaving => {}
    }
  }
}

fn Mother.rest(edit self) {
  proved require @errand is :going_home and @spot == @home

  @errand = :resting
  @pause = ticks_at_home
  @has_rider = false
}

fn Mother.set_out(edit self, taste: Taste, plants: [Plant], tick: Int) {
  proved require @errand is :resting

  @memory.forget_old_sightings(tick)
  if @clutch > 0 and choose_pool(taste, @memory, plants) is some(pool) {
    @errand = :carrying(pool)
    @has_rider = true
  } else if @memory.has_brood() {
    @memory.begin_round()
    @errand = next_errand(@memory)
  }
}

// She looks before she lets her tadpole go, since another mother may have got there first, or the
// pool may have changed. If she leaves it, she lays its first egg. Either way, she then makes her
// round.
fn Mother.look_into(
  edit self,
  pool: Size,
  taste: Taste,
  plants: [Plant],
  edit nursery: Nursery,
  edit journal: Journal,
  tick: Int,
) {
  proved require @errand == :carrying(pool)

  @memory.begin_round()
  if nursery.tadpoles.has(pool) {
    @memory.note_stranger(pool, tick)
    journal.add(tick, :found_taken(@id, pool))
  } else if taste.likes(plants[pool]) {
    nursery.house(pool, @id)
    _ = nursery.feed(pool, @id, tick)
    @memory.note_housed(pool, tick)
    @clutch -= 1
    @has_rider = false
    journal.add(tick, :housed(@id, pool))
  }

  @pause = ticks_at_pool
  @errand = next_errand(@memory)
}

fn Mother.feed(edit self, edit nursery: Nursery, tick: Int) {
  proved require @errand is :feeding

  pool = @memory.round[0].pool
  found = nursery.feed(pool, @id, tick)
  @memory.note_visit(found, tick)
  if found is none and nursery.tadpoles.has(pool) { @memory.note_stranger(pool, tick) }
  @pause = ticks_at_pool
  @errand = next_errand(@memory)
}

fn next_errand(memory: Memory) -> Errand {
  if memory.round.is_empty() { :going_home } else { :feeding }
}

// Whether she's at home with no tadpole left to house or to feed.
pub fn Mother.is_between_broods(self) -> Bool {
  claim result == (@errand is :resting and @clutch == 0 and @memory.notes().is_empty())

  @errand is :resting and @clutch == 0 and not @memory.has_brood()
}

pub spec fn has_laid(before: Mother, after: Mother) -> Bool {
  after == Mother { ..before, clutch: clutch_size }
}

pub spec fn has_retired(before: Mother, after: Mother) -> Bool {
  after == Mother { ..before, errand: :leaving }
}

pub fn Mother.lay_clutch(edit self) {
  proved require @clutch == 0

  @clutch = clutch_size
}

pub fn Mother.retire(edit self) {
  // She leaves no tadpole behind, whether in her clutch or in a pool.
  proved require @errand is :resting and @clutch == 0 and not @memory.has_brood()

  @errand = :leaving
}

pub fn Mother.has_left(self) -> Bool { @errand is :leaving and @spot == forest_floor }

// About how many ticks her next round will take, from home to home, if nothing moves.
pub fn Mother.round_ticks(self, plants: [Plant]) -> Int {
  var ticks = ticks_at_home, spot = @home
  for note in @memory.next_round() {
    stop = plants[note.pool].perch.spot()
    ticks += tree.distance(spot, stop) / pace + ticks_at_pool
    spot = stop
  }

  ticks + tree.distance(spot, @home) / pace
}
