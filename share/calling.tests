import ./words

fn queue_of(text: Str) -> List<Ticket> {
  text.words()
    .list()
    .map(it => Ticket { word: words.parse(it) else panic("a word"), player_id: none })
}

fn called(first: Test, second: Test, text: Str) -> Text {
  in_order(Rule { first, second }, queue_of(text)).map(ticket => Text(ticket.word)).join(" ")
}

fn scoring(text: Str) -> Text {
  queue = queue_of(text)
  queue.filter(ticket => scores(queue, ticket.word)).map(ticket => Text(ticket.word)).join(" ")
}

test "calls follow the first test, then the second, then the alphabet" {
  expect called(:most_vowels, :last_a_to_z, "fig melon lemon pear banana apple")
    == "banana apple lemon melon pear fig"
}

test "the alphabet runs forward, even if both tests run backward" {
  expect called(:first_z_to_a, :last_z_to_a, "tots tops top tap") == "tops tots tap top"
}

test "each test sorts as its label says" {
  (label, order) = each(
    ("Longest first", "assess blood hat"),
    ("Shortest first", "hat blood assess"),
    ("Most vowels first", "queue apple myth"),
    ("Fewest vowels first", "myth apple queue"),
    ("First letter, A to Z", "apple myth queue"),
    ("First letter, Z to A", "queue myth apple"),
    ("Last letter, A to Z", "blood assess hat"),
    ("Last letter, Z to A", "hat assess blood"),
    ("Most repeats first", "assess zoo blacksmith"),
    ("Fewest repeats first", "blacksmith zoo assess"),
    ("Most tall letters first", "blood hat assess"),
    ("Fewest tall letters first", "assess hat blood"),
  )
  first = Test.all.first_where(it => it.label == label) else panic("it's on the menu")
  for second in Test.all.filter(it => it.measure != first.measure) {
    expect called(first, second, order.words().list().reversed().join(" ")) == order
  }
}

test "the middle ticket scores, and with an even count both middle tickets do" {
  expect scoring("") == ""
  expect scoring("a") == "a"
  expect scoring("a b") == "a b"
  expect scoring("a b c") == "b"
  expect scoring("a b c d") == "b c"
  expect scoring("a b c d e") == "c"
}

test "tickets with the same word score together" {
  expect scoring("a a c") == "a a"
  expect scoring("a a c d e") == "c"
}
