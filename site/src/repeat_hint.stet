// Tells a clerk that they've had their choice lately.
import ../../share/menu { Rule }
import ../../src/recent_rules { RecentRule }

type Repeat = whole_rule(RecentRule) | first_test(RecentRule)

pub view RepeatHint(recent: List<RecentRule>, choice: Rule) {
  // A screen reader only announces a change inside an element that was already there.
  <div role="status" style.display="contents">
    if find_repeat(recent, choice) is some(repeat) {
      <p class="alert repeat-hint">{describe(repeat)}</p>
    }
  </div>
}

// `recent` has the newest first.
fn find_repeat(recent: [RecentRule], choice: Rule) -> Repeat? {
  // A fresh first test never gets a hint, and one that they've had always does.
  claim (result is none) == every line in recent { line.rule.first != choice.first }

  // It's about the whole rule whenever that's listed.
  claim (result is some(:whole_rule(_))) == any line in recent { line.rule == choice }

  // It names the newest line that matches.
  claim if result is some(:whole_rule(named)) {
    any i, line in recent {
      line == named and line.rule == choice and every j in 0..i { recent[j].rule != choice }
    }
  }

  claim if result is some(:first_test(named)) {
    any i, line in recent {
      line == named
        and line.rule.first == choice.first
        and every j in 0..i { recent[j].rule.first != choice.first }
    }
  }

  if recent.first_where(it => it.rule == choice) is some(line) { return :whole_rule(line) }
  :first_test(try recent.first_where(it => it.rule.first == choice.first))
}

fn describe(repeat: Repeat) -> Text {
  match repeat {
    :whole_rule(line) => "You had this rule in {game_name(line)}."
    :first_test(line) => "You had this first test in {game_name(line)}."
  }
}

fn game_name(line: RecentRule) -> Text {
  if line.is_mine { "your own game" } else { "{line.clerk}'s game" }
}
