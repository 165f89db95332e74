// Someone's games and matches, on the first screen.
import fields
import extra/data_table { Column, column }
import widgets/relative_time { RelativeTime }
import ../../src/my_games { CurrentGame, PastGame }
import ../../src/my_matches { ListedMatch }
import ./match_progress

// ## Those that are unfinished

pub view CurrentGames(games: List<CurrentGame>) {
  <Cards title="Your games">
    for game in games {
      <Card href="/games/{game.code}" stub={game.code} is_gold={game.is_waiting_for_me}>
        <strong>
          if game.is_clerk { "Your window" } else { "{game.clerk}'s window" }
          if game.is_in_match { ", in a match" }
        </strong>
        <small>
          if game.players.is_empty() { "Nobody in line yet" } else { {game.players.join(", ")} }
        </small>
        <span class="step">
          {game.stage.describe(game.round)}
          if game.is_waiting_for_me { <b>" · Your turn"</b> }
        </span>
      </Card>
    }
  </Cards>
}

pub view CurrentMatches(listed: List<ListedMatch>) {
  <Cards title="Your matches" class="matches">
    for series in listed {
      is_my_turn = match_progress.is_my_turn(series.progress)
      <Card href="/matches/{series.code}" stub="MATCH" is_gold={is_my_turn}>
        <strong>{match_progress.headline(series.progress)}</strong>
        <small>{series.members.join(", ")}</small>
      </Card>
    }
  </Cards>
}

view Cards(title: Str, children: view(), ...section) {
  <section ...><h2>{title}</h2><ul class="current">children()</ul></section>
}

view Card(href: Href, stub: Str, is_gold: Bool, children: view()) {
  <li>
    <a href={href} class.my-turn={is_gold}>
      <span class="code">{stub}</span>
      <span class="about">children()</span>
    </a>
  </li>
}

// ## Those that are over

table Listing | title: Str       | text_class: Literal {
  games       | "Recent results" | "result"
  matches     | "Recent matches" | "match-result"
}

data PastRow {
  code: Text,
  ended_at: Moment,
  people: Text,  // a game's clerk, or a match's members
  winners: Text,
  my_total: Int? = none,
}

PastRow is fields.Fields

fn game_row(game: PastGame) -> PastRow {
  PastRow {
    code: game.code,
    ended_at: game.ended_at,
    people: game.clerk,
    winners: if game.winners.is_empty() { "Called off" } else { game.winners.join(" & ") },
    my_total: game.my_total,
  }
}

fn match_row(series: ListedMatch) -> PastRow? {
  :over(winners, ended_at) = series.progress else return none
  PastRow {
    code: series.code,
    ended_at,
    people: series.members.join(", "),
    winners: if winners.is_empty() { "No winner" } else { winners.join(" & ") },
  }
}

pub view PastGames(games: List<PastGame>) {
  live rows = games.map(game_row)
  live columns = [
    column("code", "Game", sortable: false),
    column("ended_at", "Ended"),
    column("people", "Clerk", cell_class: "wrap"),
    column("winners", "Winner", cell_class: "wrap"),
    column("my_total", "Your score"),
  ]

  <PastTable listing={:games} rows={@rows} columns={@columns}/>
}

pub view PastMatches(listed: List<ListedMatch>) {
  live rows = listed.filter_map(match_row)
  live columns = [
    column("code", "Match", sortable: false),
    column("ended_at", "Ended"),
    column("people", "Members", sortable: false, cell_class: "wrap"),
    column("winners", "Winner", cell_class: "wrap"),
  ]

  <PastTable listing={:matches} rows={@rows} columns={@columns}/>
}

view PastTable(listing: Listing, rows: List<PastRow>, columns: [Column]) {
  live table = data_table.table(rows, row => row.code, columns)

  <section class="card stack">
    <h2>{listing.title}</h2>
    <data_table.Table table={@table} label={listing.title}>
      view cell(row, field) {
        match field {
          "code" => <RowLink listing={listing} code={row.code}/>
          "ended_at" => <RelativeTime at={row.ended_at} is_past={true}/>
          "my_total" if row.my_total is none => <span class={listing.text_class}>"–"</span>
          else => <span class={listing.text_class}>"{@table.cell_text(row, field)}"</span>
        }
      }
    </data_table.Table>
  </section>
}

view RowLink(listing: Listing, code: Str) {
  match listing {
    :games => <a class="row-link" href="/games/{code}">{code}</a>
    :matches => <a class="row-link" href="/matches/{code}" aria-label="Match {code}">{code}</a>
  }
}
