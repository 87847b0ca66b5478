import ./samples { findings_in, findings_in_package, findings_of }

test "each key's own place in another map or a slice is harmless" {
  expect findings_of(`gaps[k] += float64(v)`) == "gaps own_entry"
  expect findings_of(`if g.runs[k] < v { g.runs[k] = v * 2 }`) == "g.runs own_entry"
  expect findings_in(`var m map[int]int; xs := make([]int, 9); for k := range m { xs[k] = k }`)
    == "xs own_entry"
}

test "a place isn't an entry's own if another may use it" {
  expect findings_of(`gaps[k] = float64(len(gaps))`) == "gaps read_midway"
  expect findings_of(`gaps[k] = gaps[who]`) == "gaps read_midway"
  expect findings_of(`k = k[:1]; gaps[k] = float64(v)`) == "gaps last_wins"
  expect findings_in(`m := map[int]string{}; for k, v := range runs { m[v] = k }`) == "m last_wins"
  expect findings_in_package(
    `func h(m map[int]int, a, b []int) { for k := range m { a[k] = b[k] } }`
  ) == "a may_alias"
}

test "an iteration may change or delete its own entry, but not put it back" {
  expect findings_of(
    each(
      `runs[k] = v + 1`,
      `if v == 0 { delete(runs, k) } else { runs[k]-- }`,
      `if v == 0 { delete(runs, k); continue }; runs[k]--`,
      `runs[k]--; if v == 1 { delete(runs, k) }`,
    )
  ) == "runs own_entry"
  expect findings_of(
    each(
      `delete(runs, k); runs[k] = v + 1`,
      `if v == 0 { delete(runs, k) }; runs[k]++`,
      `for range 2 { runs[k]++; delete(runs, k) }`,
      `switch { default: delete(runs, k); if v > 0 { break }; continue }; runs[k]++`,
      `delete(runs, who)`,
    )
  ) == "runs changes_own_map"
  expect findings_in(`var m map[float64]int; for k := range m { m[k]++ }`) == "m changes_own_map"
}

test "what a value points to is its own, unless the key could tell two that share it apart" {
  expect findings_in(`for _, p := range players { p.x += p.speed; p.runs = p.balls * 6 }`)
    == "p.x own_entry, p.runs own_entry"
  expect findings_in(`for k, p := range players { p.name = k }`) == "p.name shared_pointer"
  expect findings_in(`for k, p := range players { p.runs += len(k) }`) == "p.runs whole_total"
  expect findings_in(`for _, p := range players { p.x = players[who].x + 1 }`) == "p.x may_alias"
}
