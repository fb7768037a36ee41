// What one tick may do to the whole colony, said by comparing it `before` and `after`. Only proofs
// use this, and the game never runs it.
import ./colony { Colony }
import ./conduct
import ./plant { Plant }

// Each mother lives exactly one tick, by the taste that the family records for her.
pub spec fn mothers_behave(before: Colony, after: Colony, plants: [Plant], tick: Int) -> Bool {
  every was in before.mothers {
    every now in after.mothers {
      if now.id == was.id {
        conduct.behaves(was, now, before.family.frogs[was.id].taste, plants, tick)
      }
    }
  }
}
