fn readings(word: Word) -> Text { Measure.all.map(measure => measure.reading(word)).join(" ") }

// These are the length, vowels, first letter, last letter, repeats and tall letters.
expect readings("banana") == "6 3 B A 3 1"
expect readings("rhythm") == "6 0 R M 1 3"
expect readings("a") == "1 1 A A 0 0"
expect readings("abcdefghijklm") == "13 3 A M 0 6"
expect readings("nopqrstuvwxyz") == "13 2 N Z 0 1"

test "each measure has one test in each direction" (measure: Measure, is_high_first: Bool) {
  expect Test.all.count(it => it.measure == measure and it.is_high_first == is_high_first) == 1
}

expect all_rules.size == 120

test "choosing a test always gives a rule that has it" (rule: Rule, choice: Test) {
  expect rule.with_first(choice).first == choice and rule.with_second(choice).second == choice
}
