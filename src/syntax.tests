import ./samples

fn last_value(package: Package) -> Expr {
  declaration = package.functions.last_where(f => f.name == "var") else panic("there's a var")
  declaration.body[0].exprs()[1]
}

// Spells out the last variable's initial value, with every form.
fn tree_of(declarations: Str) -> Text {
  package = samples.read(declarations)
  tree(package, last_value(package))
}

fn tree(package: Package, expr: Expr) -> Text {
  head = match expr.form {
    :variable(_) | :constant(_) => return package.spell(expr)
    :field(field) => ".{field.name}"
    :operator(name) | :builtin(name) | :library(name) | :unknown(name) => name
    :literal(fields) => "literal{fields.map(field => " {field.name}").join("")}"
    :call(_) => "call"
    :function(_) => "function"
    :item => "item"
    :element => "element"
    :entry => "entry"
    :dereference => "*"
    :address => "&"
    :contents => "contents"
  }

  "({head}{expr.operands.map(operand => " {tree(package, operand)}").join("")})"
}

test "what Go leaves implicit is spelled out" {
  expect tree_of(`type A struct{ n int }; var p *struct{ *A }; var x = p.n`)
    == "(.n (* (.A (* p))))"
  expect tree_of(`var p *[2][]map[int]int; var x = p[0][1][2]`)
    == "(entry (element (item (* p) 0) 1) 2)"
  expect tree_of(`var a [2]int; var x = a[1:]`) == "([:] (& a) 1)"
  expect tree_of(`var x = []*struct{ a, b int }{{1, 2}, {b: 3}}`)
    == "(literal (& (literal a b 1 2)) (& (literal b 3)))"
}

test "constants are folded, and a chain is one expression" {
  expect tree_of(`var n int; var x = n + 2*3 + n - 1`) == "(- (+ n 6 n) 1)"
  expect tree_of(`var a bool; var x = a == a == a`) == "(== (== a a) a)"
}

test "types that can describe the same memory share an id" {
  package = samples.read(`type R int; var a [1]R; var b [2]R; var x = []any{R(1), 1, 1.0, a, b}`)
  [runs, whole, float, short, long] =
    last_value(package).operands.map(e => e.type_id) else panic("there are five")
  expect runs == whole and whole != float and short == long
  expect package.kind(runs) == :integer and package.kind(float) == :float
}

test "a call says what it calls, and passes the receiver first" {
  methods = `type A struct{}; func (*A) f(n ...int) int { return 0 }; var b struct{ A }; `
  expect tree_of(methods + `var x = b.f(1, 2)`) == "(call (& (.A b)) (literal 1 2))"
  expect tree_of(`var r *rand.Rand; var x = r.Intn(6)`) == "(math/rand.Rand.Intn r 6)"
  expect tree_of(`var s []byte; var x = string(append(s, s...))`)
    == "(as string (contents (append s (contents s))))"
  expect tree_of(`var e error; var x = e.Error()`)
    == "(calls e.Error, which could be any function (method Error e))"
}

test "a function literal is a function of its own, and marks what it captures" {
  package = samples.read(`var g int; func f(a, b int) { c := func(d int) { a += d + g }; c(b) }`)
  expect package.functions.map(function => function.name) == ["f", "var", "f.func"]
  expect package.variables.filter(v => v.is_captured).map(v => v.name) == ["a"]
}

test "a long chain is read, and code that nests too deeply is refused" {
  _ = samples.read("var n int; var x = n{" + n".repeat(5000)}")
  _ = samples.read("var n int; var x = {"-(".repeat(240)}n{")".repeat(240)}")
  expect samples.read("var n int; var x = {"-(".repeat(300)}n{")".repeat(300)}") fails Rejected {
    message: "game.go: var is nested too deeply to check",
  }
}
