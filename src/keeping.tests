// What someone has chosen on the page, but not yet sent, is still there when they come back.
import test_tabs { BrowserTab, css, open_tab }
import server/scenarios { wait }
import ../share/menu { Test }
import ./account { sign_in_by_form }
import ./main { play }
import ./party { Party, anns_rule, gathered, started }

with scenarios, test_tabs

fn choose_anns_rule(tab: BrowserTab) {
  tab.type("First test", anns_rule.first.label)
  tab.type("Second test, for ties", anns_rule.second.label)
}

test "a game starts as its clerk set it up, though their page was reloaded while they waited" {
  play(() => {
    game = gathered(["bo", "cy"])
    ann = game.tab_of(game.clerk)
    choose_anns_rule(ann)
    ann.click("2 walk-ins")
    ann.reload()
    ann.click("Lock the rule and start")
    shown = game.seen_by(game.clerk)
    expect shown.rule == anns_rule and shown.walk_ins == 2
  })
}

test "a guess is handed in as it was chosen, though the page was reloaded first" {
  play(() => {
    game = started(["bo", "cy", "di"])
    game.play_six_rounds()
    bo = game.tab_of(game.players[0])
    choose_anns_rule(bo)
    bo.reload()
    bo.click("Hand in my guess")
    expect game.seen_by(game.players[0]).my_guess == anns_rule
  })
}

type Screen = untouched_rule | built_rule | notes | guess_and_notes

fn at_work_on(screen: Screen, game: Party) -> BrowserTab {
  is_players = screen is :notes | :guess_and_notes
  if is_players { game.start() }
  if screen is :guess_and_notes { game.play_six_rounds() }
  tab = open_tab("/games/{game.code}")
  sign_in_by_form(tab, if is_players { "bo" } else { "ann" }, "a-password")
  if screen is :built_rule | :guess_and_notes {
    choose_anns_rule(tab)
    tab.type("First test", "Last letter, Z to A")  // which changes the second test too
  }

  if screen is :built_rule { tab.click("3 walk-ins") }
  if is_players { tab.click("Cross out Shortest first") }
  tab
}

// Every list's choice, and every button that's pressed.
fn choices(tab: BrowserTab) -> List<Text> {
  lists = ["First test", "Second test, for ties"].filter(label => tab.is_visible(label))
  lists.map(label => tab.value(label)) + tab.texts(css("[aria-pressed=true]"))
}

type Interruption = reload | link_and_back | link_and_link | closed_tab

fn back_from(interruption: Interruption, take tab: BrowserTab) -> BrowserTab {
  match interruption {
    :reload => tab.reload()
    :link_and_back => {
      tab.click("Your account")
      tab.back()
    }
    :link_and_link => {
      tab.click("Now Serving Whom")
      tab.click(css(".current a"))
    }
    :closed_tab => {
      address = tab.address()
      tab.close()
      return open_tab(address)
    }
  }

  tab
}

test "each screen's choices outlast each way of leaving it" {
  set_time_limit(5m)
  (screen, interruption) =
    (Screen.all[each(0..Screen.all.size)], Interruption.all[each(0..Interruption.all.size)])
  play(() => {
    tab = at_work_on(screen, gathered(["bo", "cy", "di"]))
    as_left = choices(tab)
    expect not as_left.is_empty()
    expect choices(back_from(interruption, tab)) == as_left
  })
}

test "notes outlast a sign-out, and aren't shown to the next person at the browser" {
  play(() => {
    game = gathered(["bo", "cy"])
    tab = at_work_on(:notes, game)
    for (name, crossed_out) in [("cy", ""), ("bo", "Shortest")] {
      tab.click("Sign out")
      sign_in_by_form(tab, name, "a-password")
      tab.visit("/games/{game.code}")
      expect tab.is_visible("The clerk's menu") and choices(tab).join(" ") == crossed_out
    }
  })
}

test "a slow game's notes outlast those of many quicker ones" {
  set_time_limit(5m)
  play(() => {
    game = gathered(["bo", "cy"])
    tab = at_work_on(:notes, game)
    for _ in 0..20 {
      tab.visit("/")
      tab.click("Practice")
      for step in ["As first test", "As second test"] {
        tab.click(step)
        for choice in Test.all { tab.click("Cross out {choice.label}") }
      }

      party.practicing(game.players[0]).play_to_the_end()
    }

    tab.visit("/games/{game.code}")
    expect choices(tab) == ["Shortest"]
  })
}

test "the browser forgets a game's choices once it has shown the results" {
  play(() => {
    game = gathered(["bo", "cy", "di"])
    tab = at_work_on(:guess_and_notes, game)
    expect places_that_mention(game.code, tab) == 2
    game.call_off()
    wait(2s)
    expect places_that_mention(game.code, tab) == 0
  })
}

fn places_that_mention(code: Str, tab: BrowserTab) -> Int {
  [tab.stored(:local, "unsent-rules"), tab.stored(:unsent, "marks")].count(
    text => text?.contains(code) == true
  )
}

test "an early release's notes are still shown" {
  play(() => {
    game = started(["bo", "cy"])
    bo = game.tab_of(game.players[0])
    early = `{"marks":[{"code":"CODE","step":"first","test_name":"longest"}]}`
    bo.store(:local, "notebook", early.replace("CODE", game.code))
    bo.reload()
    bo.click("Cross out Shortest first")
    expect choices(bo) == ["Longest", "Shortest"]
  })
}

test "a guess that's handed in on another device replaces one that was handed in here, or none" {
  has_guessed_here = each(false, true)
  play(() => {
    game = started(["bo", "cy", "di"])
    game.play_six_rounds()
    bo = game.tab_of(game.players[0])
    if has_guessed_here {
      choose_anns_rule(bo)
      bo.click("Hand in my guess")
    }

    game.guess(0, anns_rule.with_first(:shortest))
    wait(2s)
    bo.reload()
    expect choices(bo) == ["shortest", "last_a_to_z"]
  })
}

test "a clerk whose browser can't keep anything can still start the game that they set up" {
  play(() => {
    game = gathered(["bo", "cy"])
    ann = game.tab_of(game.clerk)
    ann.set_storage_full(true)
    choose_anns_rule(ann)
    ann.click("Lock the rule and start")
    expect game.seen_by(game.clerk).rule == anns_rule
  })
}
