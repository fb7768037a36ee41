import ./journal { Event }
import ./tree { Limb, Perch, PerchX }

const taste = Taste { depth_mm: 24, height: 108 }
const home = Spot { x: 120, climbed: 2 * tree.storey }

fn pool(limb: Limb, x: PerchX, depth_mm: Size) -> Plant {
  Plant { kind: :vase, perch: Perch { limb, x }, water: depth_mm * 4 }
}

// Some mothers and some pools, in which the tadpoles never grow up.
data Trial {
  plants: List<Plant>,
  mothers: List<Mother> = [Mother(0, home)],
  nursery: Nursery = Nursery(),
  journal: Journal = Journal(),
  tick: Int = 0,
}

fn Trial.step(edit self) {
  @tick += 1
  for edit mother in @mothers {
    mother.act(taste, @plants, edit @nursery, edit @journal, @tick)
  }
}

fn Trial.run(edit self, ticks: Int) {
  for _ in 0..ticks { @step() }
}

fn Trial.events(self) -> List<Event> { @journal.entries.reversed().map(entry => entry.event) }

// The pools whose tadpoles get an egg, in order, from when she next leaves home until she's back.
fn Trial.watch_a_round(edit self) -> List<Int> {
  while @mothers[0].errand is not :resting { @step() }
  started = @tick
  while @mothers[0].errand is not :going_home { @step() }
  fed = @nursery.tadpoles.keys().filter(pool => (@nursery.tadpoles[pool].fed_at else 0) > started)
  fed.sorted_by(pool => @nursery.tadpoles[pool].fed_at else 0).map(pool => Int(pool))
}

test "she houses her tadpoles one to a pool, best pool first, and never in one that she dislikes" {
  var trial = Trial {
    plants: [pool(2, 300, 31), pool(4, 300, 24), pool(2, 500, 24), pool(2, 700, 9)],
  }

  trial.run(3000)
  expect trial.events() == [:housed(0, 2), :housed(0, 0)]
  expect trial.mothers[0].clutch == 1
}

test "when two mothers race for a pool, the loser looks in and takes her tadpole elsewhere" {
  var trial = Trial {
    plants: [pool(2, 300, 24), pool(2, 500, 30)],
    mothers: [Mother(0, home), Mother(1, home)],
  }

  trial.run(900)
  expect trial.events()[..2] == [:housed(0, 0), :found_taken(1, 0)]
  expect trial.nursery.tadpoles.size == 2
  expect trial.mothers.sum(mother => mother.clutch) == 4
}

test "if a pool drains while she's on her way, she brings the tadpole home" {
  var trial = Trial { plants: [pool(2, 900, 24)] }
  while not trial.mothers[0].has_rider { trial.step() }
  trial.plants[0].water = 8
  trial.run(500)
  expect trial.events().is_empty() and trial.mothers[0].clutch == 3
  expect trial.mothers[0].spot == home and not trial.mothers[0].has_rider
}

test "she lays a first egg as she leaves a tadpole, in a stop of the usual length" {
  var trial = Trial { plants: [pool(2, 300, 24)] }
  while trial.events().is_empty() { trial.step() }
  expect trial.nursery.tadpoles[0] == nursery.Tadpole { mother: 0, hunger: 0, fed_at: trial.tick }
  expect trial.mothers[0].memory.brood() == [Note { pool: 0, hunger: 300, seen_at: trial.tick }]
  expect trial.mothers[0].pause == 22 and trial.mothers[0].errand is :going_home
}

test "she lays no egg for another's tadpole, in the pool that she meant for her own" {
  var trial = Trial { plants: [pool(2, 300, 24)] }
  trial.nursery.house(0, 9)
  before = copy trial.nursery
  trial.run(500)
  expect trial.events() == [:found_taken(0, 0)] and trial.nursery == before
}

test "she goes by the hunger that she last saw, and not by how hungry they really are" {
  var trial = Trial { plants: [pool(2, 300, 24), pool(2, 500, 24), pool(2, 700, 24)] }
  trial.run(3000)
  expect trial.watch_a_round() == [1, 2, 0]

  // Only the tadpole in pool 0 gets hungry, and she can't know that until she has been there.
  for _ in 0..500 { _ = trial.nursery.age(trial.plants) }
  for fed in 1..=2 { _ = trial.nursery.feed(fed, 0, 0) }
  expect trial.watch_a_round() == [1, 2, 0]
  expect trial.watch_a_round() == [0, 1, 2]
}

test "scattered pools make a longer round, and the estimate is within a second of the real one" {
  // The first round is 800 units of hopping and the second 2,810, each with 106 ticks of pauses.
  (plants, seconds) = each(
    ([pool(2, 300, 24), pool(2, 410, 24), pool(2, 520, 24)], 13),
    ([pool(2, 990, 24), pool(3, 300, 24), pool(2, 520, 24)], 33),
  )

  var trial = Trial { plants }
  trial.run(3000)
  _ = trial.watch_a_round()
  started = trial.tick
  estimate = trial.mothers[0].round_ticks(plants)
  _ = trial.watch_a_round()
  expect (trial.tick - started - estimate).abs() <= 20
  expect estimate / 20 == seconds
}

test "each tadpole of a clutch is carried at the same pace, of 100 units a second" {
  var trial = Trial { plants: [pool(2, 320, 24), pool(2, 520, 28), pool(2, 920, 32)] }
  var journeys = List<Int>()
  for _ in 0..clutch_size {
    while not trial.mothers[0].has_rider { trial.step() }
    started = trial.tick
    while trial.mothers[0].has_rider { trial.step() }
    journeys.push(trial.tick - started)
  }

  // The pools are 200, 400 and 800 units from home, and it takes her a tick to let go.
  expect journeys == [41, 81, 161]
}

test "she doesn't know of another mother's tadpole until she has been to its pool" {
  var trial = Trial { plants: [pool(2, 300, 24), pool(4, 900, 24)] }
  trial.nursery.house(1, 9)
  for _ in 0..each(0, 10) {
    for _ in 0..100 { _ = trial.nursery.age(trial.plants) }
    _ = trial.nursery.feed(1, 9, 0)
  }

  // She doesn't like pool 1, so she has no reason to go there.
  trial.run(1000)
  expect trial.nursery.tadpoles.size == 2 and not trial.mothers[0].memory.believes_occupied(1)
}

test "if she finds a stranger in the pool that was hers, she doesn't bring it her next tadpole" {
  var trial = Trial { plants: [pool(2, 300, 24)] }
  trial.run(500)
  trial.nursery = Nursery()
  trial.nursery.house(0, 9)
  trial.run(1100)
  expect trial.events() == [:housed(0, 0)] and trial.nursery.tadpoles[0].fed_at is none

  // After a minute, she goes to see whether it's still there.
  trial.run(400)
  expect trial.events() == [:housed(0, 0), :found_taken(0, 0)]
}
