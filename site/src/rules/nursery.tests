import ./tree { Perch }

// Raises one tadpole in a pool of this depth, feeding it at a steady interval.
fn raise(depth_mm: Size, ticks_between_eggs: Int) -> (Fate, Int) {
  plants = [Plant { kind: :cup, perch: Perch { limb: 1, x: 500 }, water: depth_mm * 4 }]
  var nursery = Nursery(), tick = 0
  nursery.house(0, 7)
  loop {
    tick += 1
    if nursery.age(plants).first() is some(departure) {
      expect departure.mother == 7 and nursery.tadpoles.size == 0
      return (departure.fate, tick)
    }

    if tick % ticks_between_eggs == 0 { _ = nursery.feed(0, 7, tick) }
  }
}

expect raise(20, 100) == (:froglet, 1100)
expect raise(5, 100) == (:froglet, 2200)
expect raise(0, 100) == (:dried_out, 400)
expect raise(20, 5000) == (:starved, 701)

// Each egg is worth 650 ticks, so this one is fed just in time once, and not the second time.
expect raise(20, 700) == (:starved, 1351)

test "a tadpole that's fed less often grows more slowly" {
  // Between eggs, it's content for 199 ticks, hungry for 300 and starving for the rest.
  expect raise(20, 650) == (:froglet, 3 * 650 + 53)
}

test "a mother feeds only her own tadpole, and sees its hunger from before the egg" {
  var nursery = Nursery()
  nursery.house(2, 7)
  expect nursery.feed(2, 8, 0) is none and nursery.feed(1, 7, 0) is none
  expect nursery.feed(2, 7, 0) == 300
  expect nursery.tadpoles[2].hunger == 0
}
