// Where water may go in one tick. Only proofs use this, and the game never runs it.
import ./garden { Drip }
import ./plant { Plant }
import ./tree

// Whether nothing about the plants has changed but their water.
pub spec fn are_arranged_alike(before: [Plant], after: [Plant]) -> Bool {
  after.size == before.size
    and every pool, p in before { after[pool] == Plant { ..p, water: after[pool].water } }
}

pub spec fn changes_only(pool: Size, before: [Plant], after: [Plant]) -> Bool {
  after.size == before.size and every other, p in before { other == pool or after[other] == p }
}

// Whether a drip would fall through this pool's mouth on its next tick.
pub spec fn meets(drip: Drip, plant: Plant) -> Bool {
  (drip.x - plant.mouth_x()).abs() <= plant.kind.mouth
    and drip.y < plant.rim_y() <= drip.y + drip.source.speed
}

// Of those, it lands in the highest. A tie goes to the later plant.
pub spec fn lands_in(pool: Int, drip: Drip, plants: [Plant]) -> Bool {
  0 <= pool < plants.size and meets(drip, plants[pool]) and every other, p in plants {
    if meets(drip, p) { (plants[pool].rim_y(), other) <= (p.rim_y(), pool) }
  }
}

pub spec fn drops_landing_in(pool: Int, drips: [Drip], plants: [Plant]) -> Int {
  drips.sum(drip => share_of(pool, drip, plants))
}

spec fn share_of(pool: Int, drip: Drip, plants: [Plant]) -> Int {
  if lands_in(pool, drip, plants) { drip.drops } else { 0 }
}

// The water that falls out of the picture, having met no pool.
pub spec fn drops_lost(drips: [Drip], plants: [Plant]) -> Int {
  drips.sum(drip => {
    is_lost = drip.y + drip.source.speed > tree.height and every p in plants { not meets(drip, p) }
    if is_lost { drip.drops } else { 0 }
  })
}

pub spec fn is_at_spout(drip: Drip, plant: Plant) -> Bool {
  drip.source is :leaf and drip.x == plant.spout_x() and drip.y == plant.spout_y()
}

// Whether a drip is one of `earlier` that has fallen straight down, or a full pool's overflow.
pub spec fn has_come_down(drip: Drip, earlier: [Drip], plants: [Plant]) -> Bool {
  (any was in earlier {
    drip == Drip { ..was, y: drip.y } and drip.y == was.y + was.source.speed
  }) or any p in plants { p.water == p.capacity() and is_at_spout(drip, p) }
}
