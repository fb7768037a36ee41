const outer_low = Perch { limb: 1, x: 900 }

test "a frog walks straight along her own limb" {
  expect distance(outer_low.spot(), Perch { limb: 1, x: 300 }.spot()) == 600
}

test "she changes limbs by the trunk or the liana, whichever is shorter" {
  expect distance(outer_low.spot(), Perch { limb: 3, x: 800 }.spot()) == 210 + 290 + 110
  expect distance(Perch { limb: 1, x: 300 }.spot(), Perch { limb: 2, x: 280 }.spot())
    == 230 + 145 + 210
}

test "she arrives without leaving the wood, even if her goal moves" (a: Perch, b: Perch, c: Perch) {
  var spot = a.spot()
  for step in 0..500 {
    spot = spot.toward(if step < 70 { b.spot() } else { c.spot() }, 7)
    expect spot.climbed % storey == 0 or spot.x == trunk_x or spot.x == liana_x
  }

  expect spot == c.spot()
}

test "a perch is the nearest one to itself, and a frog on it is at its height" (perch: Perch) {
  expect perch_near(perch.x, perch.y()) == perch
  expect perch.spot().y() == perch.y()
}

expect perch_near(-50, 5000) == Perch { limb: 1, x: first_perch_x }
expect perch_near(5000, -50) == Perch { limb: 4, x: last_perch_x }

test "from halfway up the trunk, her trail goes on up it, even to a pool beyond the liana" {
  dots = trail(Spot { x: trunk_x, climbed: 350 }, Perch { limb: 4, x: 900 }.spot(), 16)
  expect dots.all(dot => dot.x == trunk_x or dot.climbed == 4 * storey)
  expect dots.last() == Perch { limb: 4, x: 900 }.spot()
}

test "the dots of her trail keep still as she hops along it" {
  goal = Perch { limb: 1, x: 340 }.spot()
  expect trail(Spot { x: each(292, 297, 307), climbed: storey }, goal, 16).map(dot => dot.x)
    == [308, 324, 340]
  expect trail(goal, goal, 16).is_empty()
}
