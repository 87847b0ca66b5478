const print = "0123456789abcdef0123456789abcdef"

fn step(reason: Str) -> Acceptance {
  Acceptance { key: LoopKey { fingerprint: print, function: "Game.Step" }, reason }
}

test "a list may have blank lines, and any editor's line endings" {
  (start, end) = (each("", "\u{feff}"), each("\n", "\r\n"))
  expect parse("{start}{print} Game.Step: a: b {end} \t{end}{print} Game.Step: मैच")
    == [step("a: b "), none, step("मैच")]
  expect parse(start).is_empty()
}

test "any other line is refused by its number" {
  line = each(
    "<<<<<<< HEAD",
    "=======",
    ">>>>>>> 1a2b3c4 Step: accept it",
    "# {print} Step: why",
    "+{print} Step: why",
    "{print[1..]} Step: why",
    "{print}0 Step: why",
    "{print.upper_ascii()} Step: why",
    "{print}",
    "{print} Step",
    "{print} Step:",
    "{print} Step:  ",
    "{print} : why",
    "{print} Step why: not",
    "{print} Step: why\r{print} Step: why",
  )
  expect parse("{print} Step: fine\n\n{line}\n") fails BadLine { number: 3 }
  expect parse(concat(["{print} Step: ", [0xff]])) fails BadLine { number: 1 }
}

test "what's saved reads back" (reasons: List<Text?>) {
  lines =
    reasons.map(reason => if reason is some(text) and is_reason(text) { step(text) } else { none })
  expect parse(format(lines)) == lines
}

test "accepting a loop again leaves one line for it, where the first was" {
  other = Acceptance { key: LoopKey { fingerprint: print, function: "Other" }, reason: "Kept" }
  expect with_acceptance([none, step("a"), other, step("b")], step("c")) == [none, step("c"), other]
  expect with_acceptance([other, none], step("c")) == [other, none, step("c")]
}
