// What a mother has seen with her own eyes. She plans from this alone, so nothing here can look at
// a tadpole.
import json { Json }
import ./nursery { Hunger }

// How hungry one of her own tadpoles was when she last saw it.
pub data Note { pool: Size, hunger: Hunger, seen_at: Int }

// A pool in which she found another mother's tadpole.
pub data Sighting { pool: Size, seen_at: Int }

// After this many ticks, she supposes that another mother's tadpole may have grown up and gone.
pub const sighting_lasts = 1200

// `round` has the tadpoles that she has still to visit on this round, and `visited` has the rest.
pub type Memory {
  pub readonly round: List<Note> = [],
  pub readonly visited: List<Note> = [],
  pub readonly sightings: List<Sighting> = [],
}
  // Her round is always in order of the hunger that she last observed, the hungriest first.
  claim every i in 1..@round.size { @round[i - 1].hunger >= @round[i].hunger }
  // In a tie, the one that has waited longer goes first.
  claim every i in 1..@round.size {
    @round[i - 1].hunger > @round[i].hunger or @round[i - 1].seen_at <= @round[i].seen_at
  }
  // She has at most one note on a pool, so it's never an older one that she goes by.
  claim every note in @round + @visited {
    (@round + @visited).count(other => other.pool == note.pool) == 1
  }

pub Memory is Json

pub fn Memory.new() -> Memory { Memory {} }

// Her notes on all of her tadpoles, starting with those that she has still to visit.
pub fn Memory.brood(self) -> List<Note> { @round + @visited }

pub spec fn Memory.notes(self) -> [Note] { @round + @visited }

pub fn Memory.has_brood(self) -> Bool { not @round.is_empty() or not @visited.is_empty() }

pub fn Memory.has_note_on(self, pool: Size) -> Bool {
  claim result == any note in @notes() { note.pool == pool }

  @round.any(note => note.pool == pool) or @visited.any(note => note.pool == pool)
}

pub fn Memory.believes_occupied(self, pool: Size) -> Bool {
  claim result == (@has_note_on(pool) or any sighting in @sightings { sighting.pool == pool })

  @has_note_on(pool) or @sightings.any(sighting => sighting.pool == pool)
}

// The order in which she'd visit her brood if she set out now. Of two that seemed equally hungry,
// the one that has waited longer goes first.
pub fn Memory.next_round(self) -> List<Note> {
  @brood().sorted_by(note => (-note.hunger, note.seen_at))
}

// The stops that are ahead of her: the rest of this round, or else all of the next.
pub fn Memory.plan(self) -> List<Note> {
  if @round.is_empty() { @next_round() } else { @round }
}

pub fn Memory.begin_round(edit self) {
  // Nobody is left out, however well fed it seemed.
  claim is_permutation(@round, old @round + old @visited) and @visited.is_empty()

  @round = @next_round()
  @visited = []
}

// Records the first visit of the round. `found` is none if her tadpole was no longer there.
pub fn Memory.note_visit(edit self, found: Hunger?, tick: Int) {
  require not @round.is_empty()
  claim @round == old @round[1..]
  claim match found {
    some(hunger) =>
      @visited == old @visited + [Note { pool: old @round[0].pool, hunger, seen_at: tick }]
    none => @visited == old @visited
  }

  pool = @round.remove(0).pool
  if found is some(hunger) { @visited.push(Note { pool, hunger, seen_at: tick }) }
}

// As on any visit, she notes the hunger from before the egg.
pub fn Memory.note_housed(edit self, pool: Size, tick: Int) {
  proved require not @believes_occupied(pool)
  claim @believes_occupied(pool)

  @visited.push(Note { pool, hunger: nursery.hatchling_hunger, seen_at: tick })
}

pub fn Memory.note_stranger(edit self, pool: Size, tick: Int) {
  claim @believes_occupied(pool)

  @sightings.push(Sighting { pool, seen_at: tick })
}

pub fn Memory.forget_old_sightings(edit self, tick: Int) {
  @sightings.retain(sighting => tick - sighting.seen_at < sighting_lasts)
}
