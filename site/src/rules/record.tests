import json
import ./gardener
import ./journal { Entry }
import ./playing { Deed, perform, play_for, play_to }
import ./saves { eighteen_days, seventh_day, twentieth_day }
import ./world { World }

// Plays up to a tick, and returns all that the journal told meanwhile, the oldest first.
fn entries_until(edit world: World, end: Int) -> List<Entry> {
  var told = List<Entry>()
  while world.tick < end {
    latest = world.colony.journal.latest_number()
    world.advance()
    told.extend(world.colony.journal.entries.filter(entry => entry.number > latest).reversed())
  }

  told
}

fn figures(record: Record) -> List<(Int, Int, Int)> {
  record.finished.map(tally => (tally.first_day, tally.froglets, tally.lost))
}

test "an untouched branch loses a tadpole in its first season, which is its best of four" {
  var world = World()
  told = entries_until(edit world, 21_600)
  expect told.any(entry => entry.tick == 18_873 and entry.event is :died(_, 0, :dried_out))

  first = Tally { first_day: 19, froglets: 5, lost: 1 }
  of_seasons = told.filter(entry => entry.event is :season_began | :season_ended(_))
  expect of_seasons.map(entry => entry.tick) == [16_200, 21_599]
  expect of_seasons.map(entry => entry.event) == [:season_began, :season_ended(first)]

  play_to(edit world, 72_000)
  expect figures(world.record) == [(19, 5, 1), (37, 4, 0), (55, 3, 0), (73, 5, 2)]
  expect world.record.best() == first
}

test "the gardener's first season has five froglets, however often it's saved and reloaded" {
  var world = gardener.play_until(it => it.tick == 16_199)
  for tick in [16_200, 16_201, 18_000, 21_599, 21_600, 21_601] {
    play_to(edit world, tick)
    world = json.decode<World>(json.encode(world))
  }

  expect figures(world.record) == [(19, 5, 0)]
  expect world == gardener.play_until(it => it.tick == 21_601)
}

test "whatever a player does in a dry season, and however often it's reloaded, its tally is right" (
  deeds: List<Deed>,
) {
  set_time_limit(2m)
  var world = json.decode<World>(eighteen_days), deaths = Set<Int>()
  for deed in deeds {
    if world.tick > 21_000 { break }
    perform(edit world, deed)
    play_for(edit world, 200)
    world = json.decode<World>(json.encode(world))
    for entry in world.colony.journal.entries {
      if entry.tick >= 16_200 and entry.event is :died(_, _, _) { deaths.add(entry.number) }
    }

    born = world.colony.family.frogs.count(frog => frog.mother is not none and frog.since >= 16_200)
    expect world.record.so_far(world.tick)
      == Tally { first_day: 19, froglets: born, lost: deaths.size }
  }
}

test "a season counts its first and last ticks, but not those on either side" {
  (busy_tick, times) = each((16_199, 0), (16_200, 1), (21_599, 1), (21_600, 0))
  one_of_each = nursery.Fate.all.map(fate => Departure { pool: Int(fate), mother: 0, fate })
  var record = Record()
  for tick in 0..37_800 {
    _ = record.count(if tick == busy_tick { one_of_each[..] } else { [] }, tick)
  }

  expect figures(record) == [(19, times, 2 * times), (37, 0, 0)]
}

test "the best season has the most froglets, then the fewest lost, and then is the earliest" {
  finished = [(19, 7, 0), (37, 8, 3), (55, 8, 2), (73, 8, 2)].map(
    ((first_day, froglets, lost)) => Tally { first_day, froglets, lost }
  )
  expect Record { finished }.best()?.first_day == 55 and Record().best() is none
}

test "an old save's season is counted, if none of it had been played" {
  var world = json.decode<World>(each(seventh_day, eighteen_days))
  expect world.record == Record() and not world.garden.plants.any(p => p.has_wick)

  play_to(edit world, 16_200)
  told = entries_until(edit world, 21_600)
  froglets = told.count(entry => entry.event is :emerged(_, _))
  lost = told.count(entry => entry.event is :died(_, _, _))
  expect froglets > 0 and figures(world.record) == [(19, froglets, lost)]
}

test "an old save's season isn't counted if it had begun, but the next one is" {
  var world = json.decode<World>(twentieth_day)
  expect world.record.so_far(world.tick) is none
  expect entries_until(edit world, 21_600).last()?.event == :season_ended(none)
  expect world.record.finished.is_empty()
  play_to(edit world, 37_800)
  expect world.record.finished.map(tally => tally.first_day) == [37]
}

test "a save whose record is out of step with its clock isn't read" {
  saved = json.encode(gardener.play_until(it => it.tick == 16_300))
  expect json.try_decode<World>(saved) is not none
  wrong = saved.replace(`"first_day":19`, each(`"first_day":18`, `"first_day":37`))
  expect json.try_decode<World>(wrong) is none
}
