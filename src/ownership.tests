import ./samples { findings_in, findings_in_package }

// Says how the variable m stands at line 2.
fn standing(line_1: Str, line_2: Str = "", line_3: Str = "") -> Str {
  package =
    samples.read("func f(p []int, g func(any)) \{ {line_1}\n{line_2}\n{line_3}; _ = len(m) }")
  ownership = Ownership.new(package)
  id = package.variables.find_where(variable => variable.name == "m") else panic("there's an m")
  expr = Expr { form: :variable(id), type_id: package.variables[id].type_id, operands: [] }
  owner = ownership.owner(expr) else return "borrower"
  if ownership.is_sealed(owner, Until { line: 2 }) { "sealed" } else { "leaked" }
}

test "a variable owns what's made for it, while it's given nothing else" {
  expect standing("var m []int", "m = append(m, p...)", "m = make([]int, 3)") == "sealed"
  expect standing("m := p") == "borrower"
  expect standing("var m []int", "", "m = append(p, 1)") == "borrower"
  expect standing("var m []int", "", "m = m[:0]") == "borrower"
  expect standing("var m []int", "", "g(&m)") == "borrower"
  expect standing("m, _ := any(p).([]int)") == "borrower"
}

test "an owner is sealed until its reference may have been copied" {
  expect standing("m := []int\{1}; m[0] = len(m); for range m \{}", "", "g(m)") == "sealed"
  expect standing("m := []int\{1}; " + each("g(m)", "p = m[1:]", "g(&m[0])", "p = append(m, 1)"))
    == "leaked"
  expect standing("m := []int\{1}; for range p \{", "", "g(m) }") == "leaked"
  expect standing("m := []int\{1}; again:", "g(0)", "g(m); goto again") == "leaked"
  expect standing("m := []int\{1}", "", "g(func() \{ p = m })") == "leaked"
}

test "a select evaluates all of its channels before any case runs" {
  expect standing("m := []int\{1}; var c chan []int; select \{ default:", "", "case c <- m: }")
    == "leaked"
}

test "a copy that can be made first is seen, however late it's written" {
  (opening, closing) = each(
    ("switch \{ default:", "case keep(m) != nil: }"),
    ("switch keep(nil) \{ default:", "case nil, keep(m): }"),
    ("switch \{ case p == nil:", "fallthrough; default: keep(m) }"),
    ("select \{ default:", "case <-keep(m): }"),
    ("select \{ case <-keep(nil):", "case keep(nil) <- m: }"),
    ("select \{ default:", "case p = <-keep(m): }"),
    ("for ; ; keep(m) \{", "}"),
    ("for range func(func() bool) \{} \{", "keep(m) }"),
  )
  expect standing("m := []int\{1}; var keep func([]int) chan []int; {opening}", "", closing)
    == "leaked"
}

test "a result isn't handed out while its own function runs" {
  function = `func h(runs map[string]int) (out map[string]int) { out = map[string]int{}; `
    + `defer func() { n = len(out) }(); for k, v := range runs { out[k[:1]] += v }; return }`
  expect findings_in_package(function) == "out whole_total"
}

test "a slice that's converted to a type parameter may still be that slice" {
  view = `type Tape struct{ bytes []byte }; `
    + `func View[T ~[]byte | ~string](t *Tape) T { return T(t.bytes) }`
  body = `t := &Tape{[]byte{1, 1}}; view := View[[]byte](t); `
    + `for k := range map[int]bool{0: true, 1: true} { view[k] += t.bytes[0] }`
  expect findings_in(body, view) == "view may_alias"
}
