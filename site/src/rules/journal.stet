// The latest things that have happened on the branch.
import json { Json }
import ./nursery { Fate }
import ./record { Tally }

pub type Event =
  | arrived(frog: Size)
  | retired(frog: Size)
  | housed(mother: Size, pool: Size)
  | found_taken(mother: Size, pool: Size)
  | emerged(froglet: Size, pool: Size)
  | died(mother: Size, pool: Size, fate: Fate)
  | season_began
  | season_ended(tally: Tally?)

pub data Entry { key number: Int, tick: Int, event: Event }

const most_entries = 40

// The newest entry is the first.
pub type Journal { pub readonly entries: List<Entry> = [] }
pub Journal is Json

pub fn Journal.new() -> Journal { Journal {} }

pub fn Journal.latest_number(self) -> Int { @entries.first()?.number else 0 }

pub fn Journal.add(edit self, tick: Int, event: Event) {
  claim @entries[0].tick == tick and @entries[0].event == event
  claim every entry in @entries { entry.event == event or old @entries.has(entry) }

  @entries.insert(0, Entry { number: @latest_number() + 1, tick, event })
  @entries.truncate(most_entries)
}

test "the journal keeps the latest forty entries, and goes on counting" {
  var journal = Journal()
  for tick in 1..=45 { journal.add(tick, :arrived(0)) }

  expect journal.entries.map(entry => entry.number) == List.filled_by(40, i => 45 - i)
}
