// Someone's games and matches, on the first screen.
import fields
import extra/data_table { column }
import widgets/relative_time { RelativeTime }
import ../../src/my_games { CurrentGame, PastGame }
import ../../src/my_matches { ListedMatch }
import ./match_progress

pub view CurrentGames(games: List<CurrentGame>) {
  <section>
    <h2>"Your games"</h2>
    <ul class="current">
      for game in games { <li><GameLink game={game}/></li> }
    </ul>
  </section>
}

view GameLink(game: CurrentGame) {
  <a href="/games/{game.code}" class.my-turn={game.is_my_turn}>
    <span class="code">{game.code}</span>
    <span class="about">
      <strong>
        if game.is_clerk { "Your window" } else { "{game.clerk}'s window" }
        if game.is_in_match { ", in a match" }
      </strong>
      <small>
        if game.players.is_empty() { "Nobody in line yet" } else { {game.players.join(", ")} }
      </small>
      <span class="step">
        {game.stage.describe(game.round)}
        if game.is_my_turn { <b>" · Your turn"</b> }
      </span>
    </span>
  </a>
}

data PastRow { code: Text, ended_at: Moment, clerk: Text, winners: Text, my_total: Int? }

PastRow is fields.Fields

fn past_row(game: PastGame) -> PastRow {
  PastGame { code, ended_at, clerk, winners, my_total } = game
  PastRow {
    code,
    ended_at,
    clerk,
    my_total,
    winners: if winners.is_empty() { "Called off" } else { winners.join(" & ") },
  }
}

pub view PastGames(games: List<PastGame>) {
  live rows = games.map(past_row)
  live columns = [
    column("code", "Game", sortable: false),
    column("ended_at", "Ended"),
    column("clerk", "Clerk", cell_class: "wrap"),
    column("winners", "Winner", cell_class: "wrap"),
    column("my_total", "Your score"),
  ]
  live table = data_table.table(@rows, row => row.code, @columns)

  <section class="card stack">
    <h2>"Recent results"</h2>
    <data_table.Table table={@table} label="Recent results">
      view cell(row, field) {
        match field {
          "code" => <a class="row-link" href="/games/{row.code}">{row.code}</a>
          "ended_at" => <RelativeTime at={row.ended_at} is_past={true}/>
          "my_total" if row.my_total is none => <span class="result">"–"</span>
          else => <span class="result">"{@table.cell_text(row, field)}"</span>
        }
      }
    </data_table.Table>
  </section>
}

pub view CurrentMatches(listed: List<ListedMatch>) {
  <section class="matches">
    <h2>"Your matches"</h2>
    <ul class="current">
      for series in listed {
        <li>
          <a
            href="/matches/{series.code}"
            class.my-turn={match_progress.is_my_turn(series.progress)}
          >
            <span class="code">"MATCH"</span>
            <span class="about">
              <strong>{match_progress.headline(series.progress)}</strong>
              <small>{series.members.join(", ")}</small>
            </span>
          </a>
        </li>
      }
    </ul>
  </section>
}

data PastMatchRow { code: Text, ended_at: Moment, members: Text, winners: Text }

PastMatchRow is fields.Fields

fn past_match_row(series: ListedMatch) -> PastMatchRow? {
  :over(winners, ended_at) = series.progress else return none
  PastMatchRow {
    code: series.code,
    ended_at,
    members: series.members.join(", "),
    winners: if winners.is_empty() { "No winner" } else { winners.join(" & ") },
  }
}

pub view PastMatches(listed: List<ListedMatch>) {
  live rows = listed.filter_map(past_match_row)
  live columns = [
    column("code", "Match", sortable: false),
    column("ended_at", "Ended"),
    column("members", "Members", sortable: false, cell_class: "wrap"),
    column("winners", "Winner", cell_class: "wrap"),
  ]
  live table = data_table.table(@rows, row => row.code, @columns)

  <section class="card stack">
    <h2>"Recent matches"</h2>
    <data_table.Table table={@table} label="Recent matches">
      view cell(row, field) {
        match field {
          "code" => <a class="row-link" href="/matches/{row.code}" aria-label="Match {row.code}">
            {row.code}
          </a>
          "ended_at" => <RelativeTime at={row.ended_at} is_past={true}/>
          else => <span class="match-result">"{@table.cell_text(row, field)}"</span>
        }
      }
    </data_table.Table>
  </section>
}
