// She has housed tadpoles in pools 0, 1 and 2, in that order.
fn with_three() -> Memory {
  var memory = Memory()
  for pool in 0..3 {
    if not memory.believes_occupied(pool) { memory.note_housed(pool, pool) }
  }

  memory.begin_round()
  memory
}

fn order(memory: Memory) -> List<Int> { memory.round.map(note => Int(note.pool)) }

test "of tadpoles that seemed equally hungry, the one that has waited longest goes first" {
  expect order(with_three()) == [0, 1, 2]
}

test "the next round starts with whoever she found hungriest on this one" {
  var memory = with_three()
  for hunger in [200, 900, 500] { memory.note_visit(hunger, 10) }
  expect memory.round.is_empty()
  memory.begin_round()
  expect order(memory) == [1, 2, 0]
}

test "a pool that she finds empty is dropped from her rounds, and can be used again" {
  var memory = with_three()
  memory.note_visit(none, 10)
  memory.begin_round()
  expect order(memory) == [1, 2] and not memory.believes_occupied(0)
}

test "she remembers another mother's tadpole for a minute, and her own for good" {
  var memory = with_three()
  memory.note_stranger(5, 100)
  memory.forget_old_sightings(1299)
  expect memory.believes_occupied(5)
  memory.forget_old_sightings(1300)
  expect not memory.believes_occupied(5) and memory.believes_occupied(0)
}
