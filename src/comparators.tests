import ./samples { findings_in, findings_in_package }

const helpers = `
  type Row struct { name string; runs int }
  func byRuns(a, b Row) int { return cmp.Or(cmp.Compare(b.runs, a.runs), strings.Compare(a.name, b.name)) }
  func (a Row) beats(b Row) bool { return a.runs > b.runs || a.runs == b.runs && a.name < b.name }
  func (a Row) loops(b Row) bool { return b.loops(a) }
  func counted(a Row) string { n++; return a.name }
  `

fn rows_sorted(sort: Str) -> Text {
  findings_in(
    `var xs []Row; for k, v := range runs { xs = append(xs, Row{k[:1], v}) }; ` + sort,
    helpers,
  )
}

fn rows_sorted_by(less: Str) -> Text {
  rows_sorted("sort.Slice(xs, func(i, j int) bool \{ {less} })")
}

fn names_sorted_by(compare: Str) -> Text {
  findings_in(
    `var xs []string; for k := range runs { xs = append(xs, k) }; `
      + "slices.SortFunc(xs, func(a, b string) int \{ {compare} })"
  )
}

test "a comparison that covers the whole item sorts fully" {
  expect rows_sorted_by(
    each(
      `if xs[i].runs != xs[j].runs { return xs[i].runs > xs[j].runs }; return xs[i].name < xs[j].name`,
      `a, b := xs[i], xs[j]; if a.runs == b.runs { return a.name < b.name } else { return b.runs < a.runs }`,
      `return xs[i].beats(xs[j])`,
      `return xs[j].beats(xs[i])`,
    )
  ) == "xs sorted_list"
  expect rows_sorted(`slices.SortStableFunc(xs, byRuns)`) == "xs sorted_list"
  expect names_sorted_by(
    each(
      `return -strings.Compare(a, b)`,
      `switch { case a < b: return -1; case a > b: return 1 }; return 0`,
      `if c := cmp.Compare(gaps[b], gaps[a]); c != 0 { return c }; return cmp.Compare(a, b)`,
    )
  ) == "xs sorted_list"
}

test "a comparison may go through a hundred fields" {
  fields = List.filled_by(100, at => "f{at}")
  tests = fields.map(field => "if c := cmp.Compare(a.{field}, b.{field}); c != 0 \{ return c }; ")
  expect findings_in(
    `var xs []Wide; for _, v := range runs { xs = append(xs, Wide{f7: v}) }; `
      + "slices.SortFunc(xs, func(a, b Wide) int \{ {tests.join("")}return 0 })",
    "type Wide struct \{ {fields.join(", ")} int }",
  ) == "xs sorted_list"
}

test "a sort that leaves ties isn't full" {
  expect rows_sorted_by(each(`return xs[i].runs > xs[j].runs`, `return false`))
    == "xs partly_sorted"
  expect names_sorted_by(
    each(
      `return cmp.Compare(runs[a], runs[b])`,
      `return strings.Compare(strings.ToLower(a), strings.ToLower(b))`,
    )
  ) == "xs partly_sorted"
  expect names_sorted_by(
    `if gaps[a] < gaps[b] { return -1 }; if gaps[a] > gaps[b] { return 1 }; return cmp.Compare(a, b)`
  ) == "xs sorted_floats"
}

test "a comparison that isn't a ranking is never accepted" {
  expect rows_sorted_by(
    each(
      `return xs[i].runs > xs[j].runs || xs[i].name < xs[j].name`,
      `return g.names[i] < g.names[j]`,
      `return xs[i].runs >= xs[j].runs`,
      `return xs[i].runs%xs[0].runs < xs[j].runs%xs[0].runs`,
      `return xs[i].runs*i < xs[j].runs*i`,
      `return xs[i].loops(xs[j])`,
      `return counted(xs[i]) < counted(xs[j])`,
      `n = i; return xs[i].beats(xs[j])`,
    )
  ) == "xs unclear_sort"
  expect names_sorted_by(`return len(a) - len(b)`) == "xs unclear_sort"
}

// Sorts by name alone. FILL stands for a loop that adds a row for each key.
fn sorted_by_name(body: Str) -> Text {
  filled =
    body.replace("FILL", `for k, v := range runs { if v > 0 { xs = append(xs, Row{k, v}) } }`)
  findings_in(
    filled + `; sort.Slice(xs, func(i, j int) bool { return xs[i].name < xs[j].name })`,
    helpers,
  )
}

test "a field that holds each entry's key settles every tie" {
  expect sorted_by_name(each(`var xs []Row; n++; FILL`, `xs := make([]Row, 0, len(runs)); FILL`))
    == "xs sorted_list"
}

test "a key that may be in the list twice doesn't" {
  expect sorted_by_name(
    each(
      `xs := []Row{{"extras", 1}}; FILL`,
      `var xs []Row; xs = append(xs, Row{}); FILL`,
      `var xs []Row; FILL; FILL`,
      `var xs []Row; for range 2 { FILL }`,
      `var xs []Row; for k := range runs { for i := range 2 { xs = append(xs, Row{k, i}) } }`,
      `var xs []Row; for k, v := range runs { xs = append(xs, Row{k, v}, Row{k, 0}) }`,
      `var xs []Row; for k, v := range runs { k = k[:1]; xs = append(xs, Row{k, v}) }`,
    )
  ) == "xs partly_sorted"
}

test "a named result can be sorted by a function literal" {
  function = `
    func h(runs map[string]int, other []string) (xs []string) {
      for k := range runs { xs = append(xs, k) }
      sort.Slice(xs, func(i, j int) bool { return xs[i] < xs[j] })
      return xs
    }
    `
  expect findings_in_package(function) == "xs sorted_list"
  expect findings_in_package(function.replace("return xs\n", "return other\n"))
    == "unknown_effect, xs sorted_list"
}

const generics = `
  func by[N int8 | uint8](a, b Row) bool {
    if N(a.runs) != N(b.runs) { return N(a.runs) < N(b.runs) }
    return a.beats(b)
  }
  func low[N int8 | uint8](a Row) int { return int(N(a.runs)) }
  func byLow[N int8 | uint8](a, b Row) bool {
    if low[N](a) != low[N](b) { return low[N](a) < low[N](b) }
    return a.beats(b)
  }
  func less[T cmp.Ordered](a, b T) bool { return a < b }
  `

fn rows_sorted_with_generics(less: Str) -> Text {
  findings_in(
    `var xs []Row; for k, v := range runs { xs = append(xs, Row{k[:1], v}) }; `
      + "sort.Slice(xs, func(i, j int) bool \{ a, b := xs[i], xs[j]; {less} })",
    helpers + ";" + generics,
  )
}

test "a generic comparison may rank in another way for each type that it's given" {
  expect rows_sorted_with_generics(
    each(
      `if a.name < b.name { return by[int8](a, b) }; return by[uint8](a, b)`,
      `if a.name < b.name { return byLow[int8](a, b) }; return byLow[uint8](a, b)`,
    )
  ) == "xs unclear_sort"
  expect rows_sorted_with_generics(
    each(
      `return by[int8](a, b)`,
      `if a.runs != b.runs { return less(a.runs, b.runs) }; return less(a.name, b.name)`,
    )
  ) == "xs sorted_list"
}

test "a comparison's variable may change behind a pointer to it" {
  by_pointers = `if *p != *q { return *p < *q }; return xs[i].beats(xs[j])`
  expect rows_sorted_by(`x, y := xs[i].runs, xs[j].runs; p, q := &x, &y; x = 0; ` + by_pointers)
    == "xs unclear_sort"
  expect rows_sorted_by(`x, y := xs[i].runs, xs[j].runs; p, q := &x, &y; ` + by_pointers)
    == "xs sorted_list"
}
