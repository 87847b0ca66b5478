import ./samples

// Spells out the last initial value, with every form.
fn tree_of(declarations: Str) -> Text {
  package = samples.read(declarations)
  tree(package, package.initial_values.last() else panic("the sample has a value"))
}

fn tree(package: Package, expr: Expr) -> Text {
  head = match expr.form {
    :variable(_) | :constant(_) => return package.spell(expr)
    :field(field) => ".{field.name}"
    :operator(name) | :builtin(name) | :library(name) | :unknown(name) => name
    :literal(fields) => "literal{fields.map(field => " {field.name}").join("")}"
    :call(_) => "call"
    :function(_) => "function"
    :item => "item"
    :element => "element"
    :entry => "entry"
    :dereference => "*"
    :address => "&"
    :contents => "contents"
  }

  "({head}{expr.operands.map(operand => " {tree(package, operand)}").join("")})"
}

test "what Go leaves implicit is spelled out" {
  expect tree_of(`type A struct{ n int }; var p *struct{ *A }; var x = p.n`)
    == "(.n (* (.A (* p))))"
  expect tree_of(`var p *[2][]map[int]int; var x = p[0][1][2]`)
    == "(entry (element (item (* p) 0) 1) 2)"
  expect tree_of(`var a [2]int; var x = a[1:]`) == "([:] (& a) 1)"
  expect tree_of(`var x = []*struct{ a, b int }{{1, 2}, {b: 3}}`)
    == "(literal (& (literal a b 1 2)) (& (literal b 3)))"
}

test "constants are folded, and a chain is one expression" {
  expect tree_of(`var n int; var x = n + 2*3 + n - 1`) == "(- (+ n 6 n) 1)"
  expect tree_of(`var a bool; var x = a == a == a`) == "(== (== a a) a)"
}

test "types that can describe the same memory share an id" {
  package = samples.read(`type R int; var a [1]R; var b [2]R; var x = []any{R(1), 1, 1.0, a, b}`)
  [runs, whole, float, short, long] =
    package.initial_values[0].operands.map(e => e.type_id) else panic("there are five")
  expect runs == whole and whole != float and short == long
  expect package.kind(runs) == :integer and package.kind(float) == :float
}
