import ./samples { findings_in, findings_in_package, findings_of }

test "plain whole-number totals are accepted" {
  expect findings_of(each("total += v", "total++", "total = v + total - n", "total *= v"))
    == "total whole_total"
  expect findings_of(`if v > 50 { total++ } else { total -= v }`) == "total whole_total"
  expect findings_of(`g.total ^= v; n |= v; best &^= v`)
    == "g.total whole_total, n whole_total, best whole_total"
  expect findings_of(`found = found || v > 99`) == "found whole_total"
  expect findings_in(`counts := map[int]int{}; for _, v := range runs { counts[v/10]++ }`)
    == "counts whole_total"
}

test "floating-point totals are always flagged" {
  expect findings_of(each("sum += float64(v)", "sum++", "sum = sum*0.5 + 1", "sum /= 2"))
    == "sum float_total"
  expect findings_in(`var z complex128; for range runs { z += 1 }`) == "z float_total"
  expect findings_in(`type Run float32; var r [2]Run; for _, v := range runs { r[v] += 1 }`)
    == "r float_total"
}

test "a generic total is accepted only if it can't be a float" {
  adder = `[T ALLOWED](m map[int]T) (t T) { for _, v := range m { t += v }; return }`
  expect findings_in_package("func add" + adder.replace("ALLOWED", "~int | ~uint8"))
    == "t whole_total"
  expect findings_in_package("func add" + adder.replace("ALLOWED", "int | float64"))
    == "t float_total"
}

test "a total that isn't plain is flagged" {
  expect findings_of(each("total = total*31 + v", "total = v - total", "total /= v"))
    == "total running_value"
  expect findings_of(`total += v; total *= 2`) == "total mixed_changes"
  expect findings_of(`if total < 100 { total += v }`) == "total read_midway"
  expect findings_in(`m := map[string]int{}; for k, v := range runs { m[k[:1]] = m[k[1:]] + v }`)
    == "m last_wins"
  expect findings_of(`text += k`) == "text joined_text"
}

test "the smallest or the largest value is harmless" {
  expect findings_of(`best = max(best, v); nearest = math.Min(nearest, float64(v))`)
    == "best extreme, nearest extreme"
  expect findings_of(`best = max(best, v); best = min(best, 99)`) == "best mixed_changes"
}

test "a stored value is harmless only if every entry stores the same" {
  expect findings_of(`if v > 99 { found = true }`) == "found same_value"
  expect findings_of(`if v > 99 { found = true } else { found = false }`) == "found mixed_changes"
  expect findings_of(`if v > 99 { who = k }`) == "who last_wins"
  expect findings_in(`for who = range runs {}`) == "who last_wins"
  expect findings_in(`s := map[int]struct{}{}; for _, v := range runs { s[v] = struct{}{} }`)
    == "s same_value"
  expect findings_of(`type A struct{}; type B A; if v > 0 { result = A{} } else { result = B{} }`)
    == "result mixed_changes"
}

test "one array that's stored at two places in a slice may overlap itself" {
  expect findings_of(`*(*[2]string)(g.names[v:]) = [2]string{"a", "b"}`) == "g.names last_wins"
  expect findings_of(`grid[v] = [2]int{1, 2}`, `var grid [][2]int`) == "grid same_value"
}

test "what an iteration makes for itself isn't an effect" {
  expect findings_of(`x := 0.5; x += 1; p := &Player{}; p.runs = v; s := []int{v}; s[0] = v`) == ""
  expect findings_of(`p := players[k]; p.runs = v`) == "p.runs last_wins"
}

test "a write through another name is seen" {
  expect findings_in(`p := &total; for _, v := range runs { *p += v; n += total }`)
    == "p may_alias, n whole_total"
  expect findings_in(`m := runs; for range runs { delete(m, who) }`) == "m may_alias"
  expect findings_of(`runs["extras"] += v`) == "runs changes_own_map"
}

test "an effect that isn't understood is unknown" {
  expect findings_of(
    each(
      "println(k)",
      "go func() \{}()",
      "defer func() \{}()",
      "make(chan int) <- v",
      "panic(k)",
      "result.(func())()",
      "select \{}",
      "goto next; next:",
      "_ = append(g.names, k)",
    )
  ).contains("unknown_effect")
  expect findings_in(`s := map[float64]bool{}; for _, gap := range gaps { s[gap] = true }`)
    == "unknown_effect, s same_value"
}
