import ./tree { Perch }

test "daughters take after their own mothers, and come back in the order that they left" {
  var family = Family()
  family.found(:blue_jeans, 0)
  family.found(:golden, 0)
  expect family.call_next(0) == 0 and family.call_next(0) == 1
  golden = family.add_daughter(1, 100)
  red = family.add_daughter(0, 200)
  expect family.frogs[golden].taste == Taste { depth_mm: 14, height: 150 }
  expect family.frogs[red].taste == Taste { depth_mm: 24, height: 108 }
  expect family.call_next(599) is none
  expect family.call_next(900) == golden and family.call_next(900) == red
  expect family.call_next(900) is none
  expect family.froglet_count() == 2 and family.daughter_count(1) == 1
}

test "a frog likes a pool only within both of her leeways" {
  taste = Taste { depth_mm: 24, height: 108 }
  pool = Plant { kind: :vase, perch: Perch { limb: 2, x: 500 } }
  expect [15, 16, 32, 33].map(mm => taste.likes(Plant { ..pool, water: mm * 4 }))
    == [false, true, true, false]
  expect not taste.likes(Plant { ..pool, water: 96, perch: Perch { limb: 4, x: 500 } })
}

test "every line has a limb that suits it from end to end" {
  line = each(Line.all)
  taste = Taste { depth_mm: line.depth_mm, height: line.height }
  expect [1, 2, 3, 4].any(limb => {
    [280, 450, 600, 800, 1000].all(x => {
      taste.likes_height(Plant { kind: :cup, perch: Perch { limb, x } }.height())
    })
  })
}

test "a frog likes heights up to 2.2 m from her ideal, either way" {
  taste = Taste { depth_mm: 24, height: 108 }
  expect [85, 86, 130, 131].map(height => taste.likes_height(height)) == [false, true, true, false]
}

test "a misfit counts the whole of either leeway the same, on either side of her ideal" {
  pool = Plant { kind: :vase, perch: Perch { limb: 2, x: 500 }, water: 24 * 4 }
  misfits = [(0, 0), (8, 0), (-8, 0), (0, 22), (0, -22), (4, -11)].map(((deeper, higher)) => {
    Taste { depth_mm: 24 + deeper, height: pool.height() + higher }.misfit(pool)
  })

  expect misfits == [0, 176, 176, 176, 176, 176]
}
