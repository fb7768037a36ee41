// Where the branch is in the round of dry seasons, and the list of those that are over.
import fields
import extra/data_table
import ../game
import ../rules/weather
import ../words

pub view SeasonStatus() {
  live today = weather.day_of(game.world.tick)
  live tally = game.world.record.so_far(game.world.tick)

  if weather.season_day(@today) is some(day) {
    <p class="season dry">
      <small>"Dry season, day {day} of {weather.season_days}: "</small>
      {@tally.map(counted => words.tally(counted)) else "this one isn’t counted"}
    </p>
  } else {
    <p class="season">
      <small>"Next dry season: "</small>
      "{weather.days_to_season(@today).with_noun("day", "days")} off"
    </p>
  }
}

data Row { first_day: Int, last_day: Int, froglets: Int, lost: Int, is_best: Bool }
Row is fields.Fields

pub view SeasonTable() {
  live best = game.world.record.best()
  live rows = game.world.record.finished.map(tally => Row {
    first_day: tally.first_day,
    last_day: tally.last_day(),
    froglets: tally.froglets,
    lost: tally.lost,
    is_best: @best == tally,
  })

  live columns = [
    data_table.column("first_day", "Days"),
    data_table.column("froglets", "Froglets", numeric: true),
    data_table.column("lost", "Lost", numeric: true),
  ]
  live book = data_table.table(@rows, row => "{row.first_day}", @columns)

  <data_table.Table
    table={@book}
    label="Dry seasons"
    empty="No dry season is on record yet."
    cards={false}
  >
    view cell(row, field) {
      if field == "first_day" {
        <span>
          if row.is_best { <span class="badge success">"Best"</span>" " }
          "{row.first_day}–{row.last_day}"
        </span>
      } else {
        {@book.cell_text(row, field)}
      }
    }
  </data_table.Table>
  <data_table.Footer table={@book}/>
}
