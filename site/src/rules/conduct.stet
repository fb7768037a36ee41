// What a mother may do in one tick, said by comparing her `before` it and `after` it. Only claims
// use this, and none of it is built.
import ./mother { Mother }
import ./plant { Plant }
import ./tree

// She sits out each pause. Then she hops toward her destination at her pace, keeping to the wood,
// and she starts on nothing else until she's there.
pub spec fn keeps_pace(before: Mother, after: Mother, plants: [Plant]) -> Bool {
  if before.pause > 0 { return after.spot == before.spot and after.pause == before.pause - 1 }
  goal = before.destination(plants)
  if before.spot == goal { return after.spot == goal }
  after.spot == before.spot.toward(goal, mother.pace)
    and tree.is_hop(before.spot, after.spot, mother.pace)
    and tree.distance(after.spot, goal) < tree.distance(before.spot, goal)
    and after.errand == before.errand
    and after.pause == before.pause
}
