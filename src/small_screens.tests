// Scenes that measure the page, so they run in Chromium.
import test_tabs { BrowserTab, css }
import server/scenarios { TestClient, wait }
import ./account { joined, joined_as }
import ./lobby
import ./main { play }
import ./match_party { ann, bo, cy, di, scores }
import ./party { Party, anns_rule }

with scenarios, test_tabs

test "the way to the next game stays on the board, though its clerk has a long name" {
  play(() => {
    maria = joined_as("maria", "Maria Fernanda Rodriguez Lopez")
    game = party.of(joined("ann"), [maria, joined("bo"), joined("cy")])
    game.start()
    game.play_six_rounds()
    for seat in 0..3 { game.guess(seat, anns_rule) }
    _ = maria.send(Server.lobby.open_next(game.code))

    tab = game.tab_of(game.players[1])
    tab.resize(390, 800)
    expect tab.is_visible("Go to Maria Fernanda Rodriguez Lopez's new game")
    expect not tab.overflows_horizontally(css("html, .board"))
  })
}

// ## Every screen fits, whatever the names

// The longest that are allowed: one with spaces, one with nowhere to break, and a wider one still.
const long_names: List<Text> = ["Maria Fernanda Rodriguez Lopez", "W".repeat(30), "‱".repeat(30)]

fn four_friends(name: Str) -> List<TestClient> {
  ["ann", "bo", "cy", "di"].map(friend => joined_as(friend, name))
}

// Two phones, and then the narrowest window for each of the wider layouts.
const widths = [320, 390, 577, 769, 896, 1152]

// The page, and the boxes that could cut off what's in them or scroll it sideways.
const parts = ["html", "header", ".board", ".card", "div:has(> table)", "dialog", "button, .button"]

// Checks that the tab is on the screen that has this text, and that it fits at each width.
fn expect_to_fit(take tab: BrowserTab, text: Str) {
  expect tab.screen().contains(text)
  for width in widths {
    tab.resize(width, 800)
    shown = parts.filter(part => not tab.texts(css(part)).is_empty())
    too_wide = shown.filter(part => tab.overflows_horizontally(css(part)))
    expect too_wide.map(part => "{part} at {width}") == []
  }

  tab.close()
}

test "each screen of a game fits, whatever the names" {
  set_time_limit(5m)
  name = long_names[each(0..long_names.size)]
  play(() => {
    friends = four_friends(name)
    game = party.of(friends[ann], friends[1..])
    eve = joined_as("eve", name)
    expect_to_fit(game.tab_of(eve), "{name} is at the window")
    eve.send(Server.lobby.join(game.code))
    game.clerk.send(Server.lobby.remove_player(game.code, game.id_of(3)))
    expect_to_fit(game.tab_of(game.clerk), "Let back in")
    expect_to_fit(game.tab_of(friends[bo]), "{name} is choosing a secret rule")

    game.start()
    expect_to_fit(game.tab_of(friends[bo]), "Waiting for you, {name}")
    expect_to_fit(friends[bo].open_tab("/"), "{name}'s window")
    clerks_tab = game.tab_of(game.clerk)
    clerks_tab.click(css(".people li:first-child button"))
    expect_to_fit(clerks_tab, "Is {name} away?")

    bos_tab = game.tab_of(friends[bo])
    game.play_six_rounds()
    wait(5s)
    expect_to_fit(bos_tab, "Continue")
    expect_to_fit(game.tab_of(friends[bo]), "Name the rule")
    for seat in 0..3 { game.guess(seat, anns_rule) }
    next_code = friends[cy].send(Server.lobby.open_next(game.code))
    expect_to_fit(game.tab_of(friends[bo]), "Go to {name}'s new game")
    expect_to_fit(friends[bo].open_tab("/"), "Recent results")
    expect_to_fit(friends[cy].open_tab("/games/{next_code}"), "Recent rules")
    expect_to_fit(friends[bo].open_tab("/account"), "Change name")
  })
}

test "each screen of a match fits, whatever the names" {
  set_time_limit(5m)
  name = long_names[each(0..long_names.size)]
  play(() => {
    series = match_party.begun_by(four_friends(name))
    first = series.first_game()
    expect_to_fit(series.tab_of(bo), "Go to {name}'s game")
    match_party.finish(first, scores[ann])
    expect_to_fit(series.tab_of(ann), "Skip {name}")
    hosts_tab = series.tab_of(ann)
    hosts_tab.click("Skip {name}")
    expect_to_fit(hosts_tab, "Skip {name}?")

    bos_tab = series.tab_of(bo)
    bos_tab.type("First test", party.longest_first.first.label)
    expect_to_fit(bos_tab, "in {name}'s game.")
    expect_to_fit(series.members[cy].open_tab("/"), "It's {name}'s turn as clerk")
    second = series.start(bo)
    expect_to_fit(first.tab_of(series.members[cy]), "Go to {name}'s game")

    match_party.finish(second, scores[bo])
    for seat in [cy, di] { series.play_turn(seat) }
    phone = series.tab_of(ann)
    phone.resize(320, 800)
    phone.click(css("details:first-of-type summary"))
    expect_to_fit(phone, "won the match")
    expect_to_fit(first.tab_of(series.members[cy]), "won the match")
    expect_to_fit(series.members[cy].open_tab("/"), "Recent matches")

    another = match_party.begun_by(series.members)
    another.first_game().call_off()
    expect another.skip(ann, bo) == ""
    expect_to_fit(another.tab_of(ann), "Skipped by {name}")
  })
}

test "a wide table scrolls inside its card, with each member's first four cells in sight" {
  set_time_limit(2m)
  play(() => {
    series = match_party.begun_by(["ann", "bo", "cy", "di", "eve", "fay"].map(name => joined(name)))
    series.first_game().play_to_the_end()
    for seat in 1..6 { series.start(seat).play_to_the_end() }
    (tab, scroller) = (series.tab_of(ann), css(".card div:has(> table)"))
    tab.resize(1280, 800)
    expect tab.overflows_horizontally(scroller)
    expect not tab.overflows_horizontally(css("html, .card"))

    frame = tab.bounding_box(scroller)
    is_in_sight = tab.bounding_boxes(css("tbody tr > :nth-child(-n + 4)"))
      .map(cell => frame.x <= cell.x and cell.x + cell.width <= frame.x + frame.width)
    expect tab.texts(css("th"))[..4] == ["Player", "Place", "Average", "Sum"]
    expect is_in_sight == List.filled(6 * 4, true)

    tab.scroll_by(scroller, 10_000.0, 0.0)
    wait(1s)
    last = tab.bounding_box(css("th:last-child"))
    expect last.x + last.width <= frame.x + frame.width + 1.0
  })
}

// ## The results open at the top

fn phone_of(game: Party, person: TestClient) -> BrowserTab {
  tab = game.tab_of(person)
  tab.resize(390, 800)
  tab
}

// How far the board's top is below the window's.
fn board_top(tab: BrowserTab) -> F64 { tab.bounding_box(css(".board")).y }

fn scroll_to_the_foot(tab: BrowserTab) {
  tab.scroll_by(css(".board"), 0.0, 10_000.0)
  wait(1s)
  expect board_top(tab) < -100.0
}

test "a player at the foot of the guessing sees the winner, and is then left where they scroll to" {
  play(() => {
    game = party.started(["bo", "cy", "di"])
    game.play_six_rounds()
    tab = phone_of(game, game.players[0])
    at_the_top = board_top(tab)
    tab.click("Hand in my guess")
    scroll_to_the_foot(tab)
    for seat in 1..3 { game.guess(seat, anns_rule) }
    wait(2s)
    expect tab.texts(css(".display")) == ["di"] and board_top(tab) == at_the_top

    scroll_to_the_foot(tab)
    scrolled_to = board_top(tab)
    _ = game.players[1].send(Server.lobby.open_next(game.code))
    wait(2s)
    expect tab.is_visible("Go to cy's new game") and board_top(tab) == scrolled_to
  })
}

type Ending =
  | room_called_off
  | round_called_off
  | own_call_off
  | own_step_away
  | last_guess_while_hidden
  | last_guess_while_offline

// Plays up to the moment before that ending.
fn play_until(ending: Ending, game: Party) {
  if ending is :room_called_off { return }
  game.start()
  if ending is :round_called_off | :own_call_off { return game.hand_in("fig banana pear") }
  game.play_six_rounds()
  for seat in 1..3 { game.guess(seat, anns_rule) }
}

fn end_by(ending: Ending, game: Party, tab: BrowserTab) {
  match ending {
    :room_called_off | :round_called_off => game.call_off()
    :own_call_off => for label in ["Call off this game", "Call it off"] { tab.click(label) }
    :own_step_away => for label in ["Step away", "Go on without me"] { tab.click(label) }
    :last_guess_while_hidden => {
      tab.hide()
      game.guess(0, anns_rule)
      wait(1m)
      tab.show()
    }
    :last_guess_while_offline => {
      tab.set_network(:offline)
      game.guess(0, anns_rule)
      wait(5s)
      tab.set_network(:ok)
    }
  }
}

test "however a game ends while it's open, its results are at the top" {
  set_time_limit(5m)
  (ending, is_match) = (Ending.all[each(0..Ending.all.size)], each(false, true))
  play(() => {
    game = party.of(joined("ann"), ["bo", "cy", "di"].map(name => joined(name)), is_match: is_match)
    play_until(ending, game)
    tab = phone_of(game, if ending is :own_call_off { game.clerk } else { game.players[0] })
    at_the_top = board_top(tab)
    scroll_to_the_foot(tab)
    end_by(ending, game, tab)
    wait(30s)
    expect tab.is_visible("ann was the clerk.") and board_top(tab) == at_the_top
  })
}

test "going back to the results of a game that was already over finds them as they were left" {
  play(() => {
    game = party.finished()
    tab = phone_of(game, game.players[0])
    scroll_to_the_foot(tab)
    scrolled_to = board_top(tab)
    tab.click("Your account")
    tab.back()
    wait(2s)
    expect board_top(tab) == scrolled_to
  })
}
