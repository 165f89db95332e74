// A match's table, with the leaders first.
import fields
import icons { Icon }
import extra/data_table { column }
import ../../share/match_rows { Row }
import ../../src/matches { MatchView }

data ScoreRow { id: Text, place: Text, name: Text, sum: Int, average: Text }

ScoreRow is fields.Fields

fn score_row(row: Row) -> ScoreRow {
  ScoreRow {
    id: row.id,
    place: if row.has_left { "Left" } else { row.place.map(place => "{place}") else "–" },
    name: row.name,
    sum: row.sum,
    average: average(row.sum, row.games_played),
  }
}

fn score_rows(series: MatchView) -> List<ScoreRow> {
  series.table.sorted_by(row => (row.has_left, row.place is none, row.place else 0)).map(score_row)
}

// To two decimals, with a half rounded up.
fn average(sum: Int, games_played: Int) -> Text {
  if games_played == 0 { return "–" }
  hundredths = (sum * 200 + games_played) / (games_played * 2)
  "{hundredths / 100}.{(hundredths % 100).zero_pad(2)}"
}

expect [average(0, 1), average(11, 3), average(33, 8), average(1, 12), average(108, 12)]
  == ["0.00", "3.67", "4.13", "0.08", "9.00"]

// A finished game's column has its clerk's id as the field's name.
fn total_in(series: MatchView, id: Str, clerk_id: Str) -> Int? {
  row = try series.table.first_where(it => it.id == id)
  row.totals[try series.members.find_where(member => member.id == clerk_id)]
}

pub view MatchScores(series: MatchView) {
  live clerks = series.members.filter(member => member.turn is :played(_, :finished, _))
  live rows = score_rows(series)
  live columns = [
    column("name", "Player", sortable: false, cell_class: "wrap"),
    column("place", "Place", sortable: false),
    column("average", "Average", sortable: false, numeric: true),
    column("sum", "Sum", sortable: false),
  ] + @clerks.map(it => column(it.id, "{it.name}'s game", numeric: true, has_data: false))
  live table = data_table.table(@rows, row => row.id, @columns)

  <section class="card stack wide-only">
    <Heading/>
    <data_table.Table table={@table} label="The table">
      view cell(row, field) {
        match field {
          "name" => <strong class="entry">{row.name}</strong>
          "place" | "average" | "sum" => <span class="entry figure">
            "{@table.cell_text(row, field)}"
          </span>
          else => <span class="entry figure">
            {total_in(series, row.id, field).map(total => "{total}") else "–"}
          </span>
        }
      }
    </data_table.Table>
  </section>
}

// A phone has this in the table's place.
pub view ScoreLines(series: MatchView) {
  <section class="card stack narrow-only">
    <Heading/>
    <div class="score-lines">
      <div class="cells labels" aria-hidden="true">
        <span>"Place"</span><span>"Player"</span><span>"Average"</span>
      </div>
      for row in score_rows(series) key row.id { <ScoreLine series={series} row={row}/> }
    </div>
  </section>
}

view ScoreLine(series: MatchView, row: ScoreRow) {
  <details>
    <summary class="cells" aria-label="{row.name}, place: {row.place}, average: {row.average}">
      <span class="figure">{row.place}</span>
      <strong>{row.name}</strong>
      <span class="figure">{row.average}</span>
      <Icon name={icons.chevron_down}/>
    </summary>
    <dl>
      <div><dt>"Sum"</dt><dd class="figure">"{row.sum}"</dd></div>
      for clerk in series.members {
        total = total_in(series, row.id, clerk.id) else continue
        <div><dt>"{clerk.name}'s game"</dt><dd class="figure">"{total}"</dd></div>
      }
    </dl>
  </details>
}

view Heading() {
  <hgroup>
    <h2>"The table"</h2>
    <p>"Places go by the average over the finished games in which each was a player."</p>
  </hgroup>
}
