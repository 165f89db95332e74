// A game that's over.
import fields
import extra/data_table { column }
import ../../share/menu { Rule, Test }
import ../../share/terms
import ../../src/games { GameView }
import ../../src/standings { Standing }
import ./board { Board }
import ./call_log { CallLog }
import ./evidence { Evidence }
import ./match_progress { WhatComesNext }
import ./next_game { NextGame }
import ./notebook
import ./rule_picker { RuleSteps }
import ./unsent_rules

pub view Results(game: GameView) {
  var marked = game.rule?.measures() else []

  task tidy_up {
    notebook.forget(game.code)
    unsent_rules.forget(game.code)
  }

  <h1 class="sr-only">"Results"</h1>
  <Verdict game={game}/>
  if game.rule is some(rule) {
    <div class="desk">
      <section class="card stack answer"><h2>"The rule was"</h2><RuleSteps rule={rule}/></section>
      <div class="stack record">
        if game.stage is :finished { <FinalScores standings={game.standings} answer={rule}/> }
        <CallLog game={game} marked={edit @marked}/>
      </div>
      <Evidence rounds={game.rounds}/>
    </div>
  }
}

view Verdict(game: GameView) {
  (caption, text) = verdict(game)

  <Board caption={caption} text={text}>
    <p>"{game.clerk} was the clerk."</p>
    if game.my_match is some(series) {
      <WhatComesNext series={series}/>
    } else if not game.is_in_match {
      <NextGame game={game}/>
    } else if is_cancelled_match(game) {
      <p>"The match was cancelled."</p>
    }
  </Board>
}

// Everyone is sent a game's rule once it's over, so one with no rule never started. In a match,
// that's the first game's waiting room, and calling it off cancels the match.
fn is_cancelled_match(game: GameView) -> Bool { game.is_in_match and game.rule is none }

fn verdict(game: GameView) -> (Text, Text) {
  winners = game.standings.filter(row => row.place == 1)
  best = winners.first() else return ("Window closed", "Called off")
  if game.is_practice {
    return ("You scored", "{best.total} out of {terms.best_score}")
  }

  if winners.size == 1 { return ("The winner is", best.name) }
  ("The winners are", winners.map(row => row.name).join(" & "))
}

data ScoreRow { id: Text, place: Int, name: Text, points: Int, bonus: Int, total: Int }

ScoreRow is fields.Fields

view FinalScores(standings: List<Standing>, answer: Rule) {
  live rows = standings.map(it => ScoreRow {
    id: it.id,
    place: it.place,
    name: it.name,
    points: it.points,
    bonus: it.bonus,
    total: it.total,
  })

  live columns = [
    column("name", "Player", sortable: false, cell_class: "wrap"),
    column("guess", "Guess", cell_class: "wrap", has_data: false),
    column("points", "Middles", sortable: false),
    column("bonus", "Bonus", sortable: false),
    column("total", "Total", sortable: false),
  ]
  live table = data_table.table(@rows, row => row.id, @columns)

  <section class="card stack">
    <h2>"Final scores"</h2>
    <data_table.Table table={@table} label="Final scores">
      view cell(row, field) {
        match field {
          "name" => <strong class="player">"{row.place}. {row.name}"</strong>
          "guess" => <Guess
            guess={standings.first_where(it => it.id == row.id)?.guess}
            answer={answer}
          />
          "total" => <strong class="figure total">"{row.total}"</strong>
          else => <span class="figure">"{@table.cell_text(row, field)}"</span>
        }
      }
    </data_table.Table>
  </section>
}

view Guess(guess: Rule?, answer: Rule) {
  if guess is some(named) {
    <div>
      <GuessedTest choice={named.first} is_right={named.first == answer.first}/>
      <GuessedTest choice={named.second} is_right={named.second == answer.second}/>
    </div>
  } else {
    <div class="guessed muted">"No guess"</div>
  }
}

view GuessedTest(choice: Test, is_right: Bool) {
  <div class="guessed" class.success={is_right} class.muted={not is_right}>
    <span role="img" aria-label={if is_right { "Right:" } else { "Wrong:" }}>
      if is_right { "✓" } else { "✗" }
    </span>
    " {choice.label}"
  </div>
}
