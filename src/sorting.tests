import ./samples { findings_in, findings_in_package }

const collect = `for k := range runs { xs = append(xs, k) }`

// COLLECT stands for a loop that fills xs.
fn findings_around(body: Str) -> Text {
  findings_in("var xs []string; " + body.replace("COLLECT", collect))
}

test "a list that's sorted before any other use is accepted" {
  expect findings_around(
    "COLLECT; " + each(
      "sort.Strings(xs)",
      "slices.Sort(xs); result = xs",
      "sort.Sort(sort.Reverse(sort.StringSlice(xs)))",
      `n++; fmt.Println("sorting"); xs = append(xs, "extras"); sort.Strings(xs)`,
      `if n == 0 { return }; sort.Strings(xs)`,
      `COLLECT; sort.Strings(xs)`,
    )
  ) == "xs sorted_list"
  expect findings_around(
    each(
      `if n > 0 { COLLECT }; sort.Strings(xs)`,
      `for i := 0; i < n; i++ { COLLECT; if found { break } }; sort.Strings(xs)`,
      `for range n { xs = nil; COLLECT; sort.Strings(xs); who = xs[0] }`,
    )
  ) == "xs sorted_list"
}

test "a list that may be used first is flagged" {
  expect findings_around(
    each(
      `COLLECT; result = xs`,
      `COLLECT; who = xs[0]; sort.Strings(xs)`,
      `COLLECT; n = len(xs); sort.Strings(xs)`,
      `COLLECT; if found { sort.Strings(xs) }`,
      `COLLECT; sort.Strings(xs[1:])`,
      `COLLECT; defer sort.Strings(xs)`,
      `sort.Strings(xs); COLLECT`,
      `COLLECT; ys := xs; sort.Strings(ys)`,
      `COLLECT; if found { return xs }; sort.Strings(xs)`,
      `COLLECT; if found { goto done }; sort.Strings(xs); done: result = xs`,
      `if found { COLLECT } else { sort.Strings(xs) }`,
      `for range n { result = xs; COLLECT }; sort.Strings(xs)`,
      `for range n { COLLECT; if found { continue }; sort.Strings(xs) }; result = xs`,
      `switch { case found: COLLECT; fallthrough; default: who = xs[0] }; sort.Strings(xs)`,
      `peek := func() { who = xs[0] }; COLLECT; peek(); sort.Strings(xs)`,
      `defer func() { result = xs }(); COLLECT; if found { return }; sort.Strings(xs)`,
    )
  ) == "xs unsorted_list"
  expect findings_in_package(
    `func h(runs map[string]int) (xs []string) { `
      + collect
      + `; if found { return }; sort.Strings(xs); return }`
  ) == "xs unsorted_list"
}

test "a result may be returned unsorted by a panic that's recovered" {
  function = `func h(runs map[string]int) (xs []string) { DEFER; `
    + collect
    + `; if found { panic(1) }; sort.Strings(xs); return }`
  expect findings_in_package(function.replace("DEFER", "")) == "xs sorted_list"
  expect findings_in_package(function.replace("DEFER", `defer func() { recover() }()`))
    == "xs unsorted_list"
}

test "a list in a field must stay the same list, and out of others' sight" {
  fill = `for k := range runs { g.names = append(g.names, k) }; `
  helpers = `func (g *Game) open() { who = g.names[0] }; func (g *Game) add() { g.total++ }`
  expect findings_in(fill + `g.add(); sort.Strings(g.names)`, helpers) == "g.names sorted_list"
  expect findings_in(
    fill
      + each("g.open()", "g = &Game\{}", "result = *g", "fmt.Println()")
      + `; sort.Strings(g.names)`,
    helpers,
  ) == "g.names unsorted_list"
}

test "sorting another list isn't a use of this one" {
  expect findings_in(
    `var xs []string; for k := range runs { xs = append(xs, k); g.names = append(g.names, k) }; `
      + `sort.Strings(xs); sort.Strings(g.names)`
  ) == "xs sorted_list, g.names sorted_list"
}

const full_sorts: List<Text> = [
  `sort.Strings(LIST)`,
  `slices.Sort(LIST)`,
  `sort.Sort(sort.Reverse(sort.StringSlice(LIST)))`,
  `sort.Slice(LIST, func(i, j int) bool { return LIST[i] < LIST[j] })`,
  `slices.SortFunc(LIST, func(a, b string) int { return cmp.Compare(b, a) })`,
]

test "two lists are accepted wherever they're kept, and however each is fully sorted" {
  first = each("xs", "g.names")
  second = each("ys", "team.names", "all")
  expect findings_in(
    `var xs, ys []string; _, _ = xs, ys; `
      + "for k := range runs \{ {first} = append({first}, k); {second} = append({second}, k) }; "
      + "{each(full_sorts).replace("LIST", first)}; {each(full_sorts).replace("LIST", second)}",
    `var all []string; var team struct { names []string }`,
  ) == "{first} sorted_list, {second} sorted_list"
}

test "another sort is a use if it can see the list, or move it" {
  expect findings_in(
    `for k := range runs { g.names = append(g.names, k) }; `
      + each(
        `sort.Strings(g.names[1:])`,
        `sort.Strings(games[0].names)`,
        `sort.Slice(games, func(i, j int) bool { return i > j })`,
        `sort.Slice(all, func(i, j int) bool { return all[i] < g.names[0] })`,
        `sort.Slice(all, result.(func(i, j int) bool))`,
        `sort.Slice(result, func(i, j int) bool { return i > j })`,
        `sort.Sort(result.(sort.Interface))`,
      )
      + `; sort.Strings(g.names)`,
    `var all []string; var games []Game; func opener() *Game { return &games[0] }`,
  ) == "g.names unsorted_list"
  expect findings_in(
    `xs := g.names; i := 0; for k := range runs { xs[i] = k; i++ }; `
      + `sort.Strings(g.names[:1]); sort.Strings(xs)`
  ) == "xs unsorted_list, i whole_total"
}

test "an unknown call may change which list is meant" {
  body = `var sides [2]Game; INDEX; for k := range runs { LIST = append(LIST, k) }; `
    + `result.(func())(); sort.Strings(LIST)`
  source = body.replace("LIST", "sides[i].names")
  expect findings_in(source.replace("INDEX", `i := 0`)) == "sides[i].names sorted_list"
  expect findings_in(
    source.replace("INDEX", each(`i := 0; result = func() { i++ }`, "")),
    "var i int",
  ) == "sides[i].names unsorted_list"
}

test "sorting doesn't make up for what else went wrong" {
  expect findings_around(
    `for k := range runs { if len(xs) < 3 { xs = append(xs, k) } }; sort.Strings(xs)`
  ) == "xs read_midway"
  expect findings_around(`for k := range runs { xs = append(xs, k); break }; sort.Strings(xs)`)
    == "xs cut_short"
  expect findings_around(`xs = g.names[:0]; COLLECT; sort.Strings(xs)`)
    == "unknown_effect, xs sorted_list"
  expect findings_in(
    `var xs []float64; for _, d := range gaps { xs = append(xs, d) }; sort.Float64s(xs)`
  ) == "xs sorted_floats"
  expect findings_in(
    `by := map[int][]string{}; for k, v := range runs { by[v] = append(by[v], k) }`
  ) == "by unsorted_list, unknown_effect"
  expect findings_in(`for _, p := range players { p.shots = append(p.shots, 4) }`)
    == "unknown_effect, p.shots own_entry"
}

test "the library's ways to collect a map are judged too" {
  expect findings_in(`for _, k := range slices.Sorted(maps.Keys(runs)) { who = k }`)
    == "the list sorted_list"
  expect findings_in(`result = slices.Sorted(maps.Values(gaps))`) == "the list sorted_floats"
  expect findings_in(`xs := slices.Collect(maps.Keys(runs)); slices.Sort(xs)`) == "xs sorted_list"
  expect findings_in(`xs := slices.Collect(maps.Values(runs)); n = xs[0]`) == "xs unsorted_list"
}

test "a list that's filled in place is collected too" {
  fill = `xs := make([]string, len(runs)); i := 0; for k := range runs { xs[i] = k; i++; MORE }; `
  expect findings_in(
    fill.replace("MORE", "")
      + each(`sort.Strings(xs)`, `sort.Slice(xs, func(a, b int) bool { return xs[a] > xs[b] })`)
  ) == "xs sorted_list, i whole_total"
  expect findings_in(
    fill.replace("MORE", "")
      + each(`who = xs[0]; sort.Strings(xs)`, `xs = append(xs, ""); sort.Strings(xs)`)
  ) == "xs unsorted_list, i whole_total"
  expect findings_in(fill.replace("MORE", `if k == "" { i++ }`) + `sort.Strings(xs)`)
    == "i mixed_changes, xs unsettled_value"
  expect findings_in(
    `xs := g.names; i := 0; for k := range runs { xs[i] = k; i++ }; who = g.names[0]; sort.Strings(xs)`
  ) == "xs unsorted_list, i whole_total"
}

test "a for loop's last step isn't part of a fill, since continue runs it alone" {
  expect findings_in(
    `xs := []string{"p", "q", "r"}; i := 0; for k, v := range runs { `
      + `for done := false; !done; i++ { done = true; if v > 9 { continue }; xs[i] = k } }; `
      + `sort.Strings(xs)`
  ) == "xs last_wins, i read_midway"
}

test "a store and a step that can run apart are never accepted as a fill" {
  apart = each(
    `for done := false; !done; i++ { done = true; if v > 9 { continue }; xs[i] = k }`,
    `once: for done := false; !done; i++ { done = true; for range v { continue once }; xs[i] = k }`,
    `for xs[i] = k; v > 0; v-- { i++ }`,
    `if xs[i] = k; v > 0 { i++ }`,
    `if v > 0 { xs[i] = k }; i++`,
    `switch v { case 1: xs[i] = k; fallthrough; case 2: i++ }`,
  )
  body = `xs := make([]string, 9); i := 0; for k, v := range runs { APART }; sort.Strings(xs)`
  expect findings_in(body.replace("APART", apart)).starts_with("xs last_wins")
  expect findings_in(body.replace("APART", `if v > 0 { goto step }; xs[i] = k; step: i++`))
    .starts_with("unknown_effect")
}
