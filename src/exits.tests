import ./samples { findings_in, findings_of }

test "a search that ends the same way for every match is harmless" {
  expect findings_of(`if v > 99 { return true }`) == "the result same_exit"
  expect findings_of(`if v > 99 { found = true; break }`) == "found same_exit"
  expect findings_of(`if v < 0 { return n }; if k == "" { return n }`) == "the result same_exit"
}

test "the first match depends on the order" {
  expect findings_of(`if v > 99 { return k }`) == "the result first_match"
  expect findings_of(`if v > 99 { who = k; break }`) == "who first_match"
  expect findings_of(`if v > 99 { return 1 }; if v < 0 { return 2 }`) == "the result first_match"
  expect findings_of(`if v > 99 { n = 1; break }; if v < 0 { n = 2; break }`) == "n first_match"
  expect findings_of(`if v > 99 { break }; if v < 0 { return }`) == "the way out first_match"
}

test "any other change is cut short by an exit" {
  expect findings_of(`total += v; if v == 0 { break }`) == "total cut_short"
  expect findings_of(`if v == 0 { return }; gaps[k] = 1`) == "gaps cut_short"
  expect findings_of(`delete(runs, k); break`) == "runs cut_short"
  expect findings_in(`all: for range 2 { for _, v := range runs { n += v; continue all } }`)
    == "n cut_short"
}

test "a jump that stays inside the loop isn't an exit" {
  expect findings_of(`if v == 0 { continue }; switch v { case 4: break }; for { break }; n++`)
    == "n whole_total"
}
