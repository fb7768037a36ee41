const cup = Plant { kind: :cup, perch: Perch { limb: 2, x: 600 } }

test "the further a plant leans, the further it pours and the less it holds" {
  leaning = [-30, -10, 0, 10, 30].map(tilt => Plant { ..cup, tilt: Tilt(tilt) })
  expect leaning.map(p => p.spout_x()) == [475, 525, 600, 675, 725]
  expect leaning.map(p => Int(p.capacity())) == [76, 108, 128, 108, 76]
}

test "a plant that leans left is the mirror image of one that leans right" (right: Plant) {
  left = Plant { ..right, tilt: -right.tilt }
  expect left.spout_x() + right.spout_x() == 2 * right.perch.x
  expect left.mouth_x() + right.mouth_x() == 2 * right.perch.x
  expect left.capacity() == right.capacity() and left.spout_y() == right.spout_y()
}

test "a pool with a single drop in it isn't dry" {
  expect [0, 1, 4, 5].map(water => Plant { ..cup, water }.depth_mm()) == [0, 1, 1, 2]
}

test "a tilt goes to the nearest step, either way, and no further than a plant can lean" {
  expect [0, 2, 3, 5, 7, 8, 28, 33, 60].map(it => Int(nearest_tilt(it)))
    == [0, 0, 5, 5, 5, 10, 30, 30, 30]
  for degrees in 0..=60 { expect nearest_tilt(-degrees) == -nearest_tilt(degrees) }
}
