import ./loops
import ./memory { Memory }
import ./samples

fn last_value(package: Package) -> Expr {
  declaration = package.functions.last_where(f => f.name == "var") else panic("there's a var")
  declaration.body[0].exprs()[1]
}

// Spells out the last variable's initial value, with every form.
fn tree_of(declarations: Str) -> Text {
  package = samples.read(declarations)
  tree(package, last_value(package))
}

fn tree(package: Package, expr: Expr) -> Text {
  head = match expr.form {
    :variable(_) | :constant(_) | :blank | :stand_in(_) => return package.spell(expr)
    :field(field) => ".{field.name}"
    :operator(name) | :builtin(name) | :library(name) => name
    :conversion(type_name) => "as {type_name}"
    :assertion(type_name) => "assert {type_name}"
    :method(name) => "method {name}"
    :unknown(deed, name) => deed.words.replace("NAME", name)
    :literal(_, fields) => "literal{fields.map(field => " {field.name}").join("")}"
    :call(_) => "call"
    :function(_) => "function"
    :item => "item"
    :element => "element"
    :entry => "entry"
    :dereference => "*"
    :address => "&"
    :contents => "contents"
    :log => "log"
    :logged(_) => "logged"
  }

  "({head}{expr.operands.map(operand => " {tree(package, operand)}").join("")})"
}

test "what Go leaves implicit is spelled out" {
  expect tree_of(`type A struct{ n int }; var p *struct{ *A }; var x = p.n`)
    == "(.n (* (.A (* p))))"
  expect tree_of(`var p *[2][]map[int]int; var x = p[0][1][2]`)
    == "(entry (element (item (* p) 0) 1) 2)"
  expect tree_of(`var a [2]int; var x = a[1:]`) == "([:] (& a) 1)"
  expect tree_of(`var x = []*struct{ a, b int }{{1, 2}, {b: 3}}`)
    == "(literal (& (literal a b 1 2)) (& (literal b 3)))"
}

test "constants are folded, and a chain is one expression" {
  expect tree_of(`var n int; var x = n + 2*3 + n - 1`) == "(- (+ n 6 n) 1)"
  expect tree_of(`var a bool; var x = a == a == a`) == "(== (== a a) a)"
}

// The checker takes equal expressions to have equal values, wherever it compares them.
test "expressions that can differ are never translated alike" {
  spellings = [
    "s[1:]",
    "s[:1]",
    "s[1:2]",
    "s[:1:2]",
    "A\{1: 2}",
    "A\{1, 2}",
    "B\{1, 2}",
    "make(A, 1)",
    "make(B, 1)",
    "new(A)",
    "new(B)",
    "A(s)",
    "B(s)",
    "a.(A)",
    "a.(B)",
    "zero[A]()",
    "zero[B]()",
    "N(1)",
    "1",
    "1.0",
    "N(n)",
    "n",
    "n - 1",
    "-n",
    "^n",
  ]
  package = samples.read(
    `type (A []int; B []int; N int); func zero[T any]() (z T) { return }; `
      + "func f(s []int, a any, n int) \{ {spellings.map(text => "a = {text}; ").join("")}"
      + `{ type A []int; type N int; a = A{1, 2}; a = A(s); a = a.(A); a = zero[A](); a = N(1) } }`
  )
  values = package.functions[1].body.map(statement => statement.exprs()[1])
  expect values.size == spellings.size + 5
  expect Set.of(values).size == values.size
}

test "nor are the library's generic functions, when their results have different types" {
  (call, one, other) = each(
    ("cmp.Or[T]()", "int", "N"),
    ("cmp.Or[T]()", "[1]int", "[2]int"),
    ("slices.Clone[T](s)", "A", "B"),
    ("slices.Clone[T, int](s)", "A", "[]int"),
    ("(maps.Clone[T])(nil)", "M", "map[int]int"),
  )
  package = samples.read(
    `type (A []int; B []int; N int; M map[int]int); var s []int; `
      + "var x = []any\{{call.replace("T", one)}, {call.replace("T", other)}}"
  )
  expect Set.of(last_value(package).operands).size == 2
}

test "types that can describe the same memory share an id" {
  package = samples.read(`type R int; var a [1]R; var b [2]R; var x = []any{R(1), 1, 1.0, a, b}`)
  [runs, whole, float, short, long] =
    last_value(package).operands.map(e => e.type_id) else panic("there are five")
  expect runs == whole and whole != float and short == long
  expect package.kind(runs) == :integer and package.kind(float) == :float
}

test "a call says what it calls, and passes the receiver first" {
  methods = `type A struct{}; func (*A) f(n ...int) int { return 0 }; var b struct{ A }; `
  expect tree_of(methods + `var x = b.f(1, 2)`) == "(call (& (.A b)) (literal 1 2))"
  expect tree_of(`var r *rand.Rand; var x = r.Intn(6)`) == "(math/rand.Rand.Intn r 6)"
  expect tree_of(`var s []byte; var x = string(append(s, s...))`)
    == "(as string (contents (append s (contents s))))"
  expect tree_of(`var e error; var x = e.Error()`)
    == "(calls e.Error, which could be any function (method Error e))"
}

// Acceptances are made from the report's words, so these can't change without lapsing some.
test "each thing that can't be followed has its words" {
  (statement, words) = each(
    (`say(1)`, "calls say, which could be any function"),
    (`fmt.Print(two())`, "passes several results at once to fmt.Print"),
    (`defer two()`, "defers a call"),
    (`go two()`, "starts a goroutine"),
    (`c <- 1`, "sends on a channel"),
    (`<-c`, "receives from a channel"),
    (`select {}`, "waits on channels"),
    (`_ = t[0]`, "indexes a value of a type parameter"),
    (`_ = string(t)`, "converts a value of a type parameter"),
  )
  helper = "func two() (int, error) \{ return 0, nil }"
  function = "func h[T ~string | ~[]byte](m map[int]int, say func(int), c chan int, t T)"
  package = samples.read("{function} \{ for range m \{ {statement} } }; {helper}")
  expect loops.check(Memory.new(package))[0].findings[0].detail == words
}

test "a function literal is a function of its own, and marks what it captures" {
  package = samples.read(`var g int; func f(a, b int) { c := func(d int) { a += d + g }; c(b) }`)
  expect package.functions.map(function => function.name) == ["f", "var", "f.func"]
  expect package.variables.filter(v => v.is_captured).map(v => v.name) == ["a"]
}

test "a long chain is read, and code that nests too deeply is refused" {
  _ = samples.read("var n int; var x = n{" + n".repeat(5000)}")
  _ = samples.read("var n int; var x = {"-(".repeat(240)}n{")".repeat(240)}")
  expect samples.read("var n int; var x = {"-(".repeat(300)}n{")".repeat(300)}") fails Rejected {
    message: "game.go: var is nested too deeply to check",
  }
}

// Spells out the body of a function, with the ids of the statements that can be jumped to.
fn outline_of(body: Str) -> Text {
  package = samples.read("func f(m map[int]int, a any, n int) \{ {body} }")
  outline(package, package.functions[0].body)
}

fn outline(package: Package, block: [Statement]) -> Text {
  block
    .map(statement => match statement.action {
      :assign(targets, values) => "{tree(package, targets[0])} = {tree(package, values[0])}"
      :evaluate(expr) => tree(package, expr)
      :branch(arms) => arms
        .map(arm => "if {tree(package, arm.condition)} [{outline(package, arm.body)}]")
        .join(" else ")
      :breakable(body) => "#{statement.id} [{outline(package, body)}]"
      :repeat(body) => "#{statement.id} repeat [{outline(package, body)}]"
      :range(range) =>
        "#{statement.id} range {tree(package, range.over)} [{outline(package, range.body)}]"
      :jump(:out_of(id)) => "break #{id}"
      :jump(:next_of(id)) => "continue #{id}"
      :jump(:to_label) => "goto"
      :give_back(_) => "return"
    })
    .join("; ")
}

test "a jump names the statement that it leaves" {
  expect outline_of(`all: for range m { for { break; break all } }`)
    == "#1 range m [#2 repeat [break #2; break #1]]"
  expect outline_of(`for range m { switch { case n > 0: break; case n < 0: continue } }`)
    == "#1 range m [#2 [if (> n 0) [break #2] else if (< n 0) [continue #1]]]"
  expect outline_of(`for i := 0; i < n; i++ { return }`)
    == "i = 0; #2 repeat [if (unary ! (< i n)) [break #2]; return; #6 [i = (+ i 1)]]"
}

test "a switch becomes a branch" {
  expect outline_of(`switch n { default: n--; case 1, 2: }`)
    == "tag = n; #2 [if (|| (== tag 1) (== tag 2)) [] else if true [n = (- n 1)]]"
  expect outline_of(`switch { case n > 0: fallthrough; default: n-- }`)
    == "#1 repeat [if (case (> n 0)) [] else if true [n = (- n 1)]]"
  expect outline_of(`switch v := a.(type) { case int: n = v }`)
    == "tag = a; #2 [if (case tag) [v = (assert tag); n = v]]"
}

test "other ways to range over a map become the plain one" {
  expect outline_of(`for n = range m {}`) == "#1 range m [n = item]"
  expect outline_of(`for v := range maps.Values(m) { n = v }`) == "#1 range m [n = v]"
}
