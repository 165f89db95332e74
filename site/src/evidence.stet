// How far each round's calls have narrowed down the rule.
import ../../share/calling
import ../../share/menu { all_rules }
import ../../src/games { CalledRound }

pub view Evidence(rounds: List<CalledRound>) {
  if rounds.is_empty() { return }

  <section class="card stack">
    <hgroup>
      <h2>"What the calls gave away"</h2>
      <p>"How many of the {all_rules.size} possible rules still fit after each round"</p>
    </hgroup>
    <ol class="evidence">
      for index, count in rules_left(rounds) key index {
        <li>
          <span class="muted">"Round {index + 1}"</span>
          <span class="bar" style.width="{(count * 100).ceil_div(all_rules.size)}%"></span>
          <b>"{count}"</b>
        </li>
      }
    </ol>
  </section>
}

fn rules_left(rounds: [CalledRound]) -> List<Int> {
  var fitting = copy all_rules, counts = List<Int>()
  for round in rounds {
    words = round.calls.map(call => call.word)
    fitting.retain(rule => calling.fits(rule, words))
    counts.push(fitting.size)
  }

  counts
}
