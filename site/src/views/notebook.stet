// The field notebook: what has happened lately, every frog that the branch has known, and the
// record.
import fields
import extra/data_table
import widgets/dialog
import widgets/tabs
import ../game
import ../rules/colony { Colony }
import ../rules/weather
import ../words
import ./seasons { SeasonTable }

table Chapter | label: Str {
  journal     | "Journal"
  family      | "Family"
  seasons     | "Seasons"
}

// The latest entry of the journal, over the picture.
pub view News() {
  <p class="news" role="status">
    if game.world.colony.journal.entries.first() is some(entry) {
      {words.event(entry.event, game.world.colony.family)}
    }
  </p>
}

pub view Notebook() {
  var chapter = Chapter.journal

  <dialog.Dialog class="notebook" aria-label="Field notebook" on.close={game.close_sheet()}>
    <header>
      <h2>"Field notebook"</h2>
      <button on.click={game.close_sheet()}>"Close"</button>
    </header>
    <tabs.Tabs
      id="chapters"
      aria-label="Chapters"
      items={Chapter.all}
      selected={@chapter}
      on.select={@chapter = value}
    >
      view label(tab) { {tab.label} }
    </tabs.Tabs>
    <tabs.Panel id="chapters">
      match @chapter {
        :journal => <Journal/>
        :family => <FamilyTable/>
        :seasons => <SeasonTable/>
      }
    </tabs.Panel>
  </dialog.Dialog>
}

view Journal() {
  <ol class="journal">
    for entry in game.world.colony.journal.entries {
      <li>
        <small>"Day {weather.day_of(entry.tick)}"</small>" "
        {words.event(entry.event, game.world.colony.family)}
      </li>
    }
  </ol>
}

data Relative { name: Text, line: Text, mother: Text, generation: Int, froglets: Int, now: Text }
Relative is fields.Fields

fn relative(colony: Colony, id: Size) -> Relative {
  frog = colony.family.frogs[id]
  Relative {
    name: words.frog_name(id),
    line: frog.line.label,
    mother: frog.mother.map(mother => words.frog_name(mother)) else "Unknown",
    generation: frog.generation,
    froglets: colony.family.daughter_count(id),
    now: if id >= colony.family.returned {
      "Yet to come"
    } else if colony.mother(id) is not none {
      "On the branch"
    } else {
      "Retired"
    },
  }
}

view FamilyTable() {
  live relatives =
    List.filled_by(game.world.colony.family.frogs.size, id => relative(game.world.colony, id))
  live columns = [
    data_table.column("name", "Name"),
    data_table.column("line", "Color"),
    data_table.column("mother", "Mother"),
    data_table.column("generation", "Generation", numeric: true),
    data_table.column("froglets", "Froglets", numeric: true),
    data_table.column("now", "Now"),
  ]
  live book = data_table.table(@relatives, row => row.name, @columns)

  <data_table.Table table={@book} label="Family"/>
  <data_table.Footer table={@book}/>
}
