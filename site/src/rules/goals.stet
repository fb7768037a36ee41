// Things for the player to aim at. They can be met in any order, and stay met.
import json { Json }
import ./colony { Colony }
import ./family { Line }
import ./garden { Garden }
import ./record { Record }

pub table Goal     | title: Str {
  three_linked     | "Link three pools"
  three_housed     | "House three tadpoles"
  first_froglet    | "Raise a froglet"
  four_linked      | "Link four pools"
  granddaughter    | "Raise a granddaughter"
  seven_housed     | "House seven tadpoles"
  every_color      | "Raise all four colors"
  first_wick       | "Have a wick draw a drop"
  season_of_eight  | "Raise eight in one dry season"
  season_of_twelve | "Raise twelve, and lose none"
}

pub Goal is Json

pub table advice(goal: Goal) -> Str {
  :three_linked     => "Rain comes through the gaps in the leaves. Drag the round handle to tilt pool B, until it spills into C."
  :three_housed     => "A mother puts one tadpole in each pool that she likes. Drag plants, or plant a pup, until she has three."
  :first_froglet    => "Tadpoles grow fastest when they’re fed often. Keep her pools wet, and close to her home by the trunk."
  :four_linked      => "Put a plant on every limb, each under the spout of the one above."
  :granddaughter    => "Froglets come back wanting the pools that their mother liked, so make more of those."
  :seven_housed     => "They have to be in pools all at once. Each froglet earns you a pup, and wide plants catch more rain to pass on."
  :every_color      => "Strangers arrive as the branch gets busy. Choose one under Mothers to see what she likes."
  :first_wick       => "Choose a pool with water but no tadpole, whose dashed line ends in one that’s 2 mm or more short of full. Hang a wick on it from its panel."
  :season_of_eight  => "Mist seldom gets past the top pools. Hang wicks on those, to keep the ones below deep enough to be chosen. You need eight froglets as the season ends."
  :season_of_twelve => "That’s twelve froglets in one dry season, judged as it ends. Move pools that still have water to heights that the mothers like, and don’t let a wick drain those."
}

pub fn is_met(goal: Goal, garden: Garden, colony: Colony, record: Record) -> Bool {
  frogs = colony.family.frogs
  match goal {
    :three_linked => has_cascade(garden, 3)
    :three_housed => colony.nursery.tadpoles.size >= 3
    :first_froglet => frogs.any(frog => frog.generation == 2)
    :four_linked => has_cascade(garden, 4)
    :granddaughter => frogs.any(frog => frog.generation == 3)
    :seven_housed => colony.nursery.tadpoles.size >= 7
    :every_color =>
      Line.all.all(line => frogs.any(frog => frog.line == line and frog.generation == 2))
    :first_wick => garden.wicked > 0
    :season_of_eight => record.finished.any(tally => tally.froglets >= 8)
    :season_of_twelve => record.finished.any(tally => tally.froglets >= 12 and tally.lost == 0)
  }
}

fn has_cascade(garden: Garden, length: Int) -> Bool {
  for pool in 0..garden.plants.size {
    if garden.cascade_from(pool) >= length { return true }
  }

  false
}
