import grants
import ./loops
import ./memory { Memory }
import ./samples
import ./syntax { Build, Go, Source }

fn prints_in(sources: [Source], build: Build = Build {}) -> List<Text> {
  goroot = grants.readable("go")
  checked = loops.check(Memory.new(Go.read(sources, build, goroot)))
  prints = fingerprints(checked, Go.outline(sources, build, goroot)).filter_map(print => print)
  expect not prints.is_empty()
  prints
}

// Those of the loops that aren't harmless, in the order of their lines.
fn prints_of(declarations: Str) -> List<Text> { prints_in(samples.sources_of(declarations)) }

fn file(name: Str, declarations: Str) -> Source {
  Source { name, contents: "package game; {declarations}".into_bytes() }
}

const announce = `func f(m map[int]int, say func(int)) { for k := range m { say(k) } }`

test "a fingerprint stays the same from one release to the next" {
  expect prints_of(announce) == ["a046539c3e9d4af833468a7b77fcbc62"]
}

test "comments and layout don't matter" {
  tight = "func f(m map[int]int, say func(...int)) int "
    + `{ for k := range m { if (k > 0) { say(k, 1); say([]int{k}...) } else { ; } }; return 0 }`
  loose = `
    // f says it all.
    func f(
      m map[int]int, // by shirt
      say func(...int),
    ) (int) {
      /* each */ for k := range m {
        if k >
          0 {
          say(
            k,
            1,
          )

          say([]int{
            k,
          }...)
        } else {
        }
      }
      return 0
    }
    `
  expect prints_of(loose.replace("\n", each("\n", "\r\n"))) == prints_of(tight)
}

test "nor does it matter which lines the library's ways through a map are on" {
  source = `func f(m, o map[int]int) (xs []int) { for k := range m { `
    + `o[slices.Sorted(|maps.Keys(m))[0]] = o[slices.Sorted(|maps.Keys(m))[0]] + 1; `
    + `if k > 0 { xs = slices.Collect(|maps.Keys(o)) } else { xs = slices.Collect(|maps.Keys(o)) } }; `
    + `ys := slices.Collect(|maps.Values(m)); return ys }`
  expect prints_of(source.replace("|", "\n")).sorted()
    == prints_of(source.replace("|", "")).sorted()
}

test "any other change to the declaration does" {
  statements = [
    "",
    "_ = s",
    "_ = s[n:]",
    "_ = s[:n]",
    "_ = s[:n:n]",
    "_ = (n + n) * n",
    "_ = n + n*n",
    "_ = n + n/n",
    "_ = -n",
    "_ = +n",
    "n++",
    "n--",
    "\{ n := n; _ = n }",
    "\{ n = n; _ = n }",
    "_ = 1",
    "_ = 2",
    `_ = "a b"`,
    `_ = "a  b"`,
    `_ = "a // b"`,
    `_ = "a // c"`,
    "_ = append(s, s)",
    "_ = append(s, s...)",
    "type A int",
    "type A = int",
    "type A struct \{ a, b int }",
    "type A struct \{ a b; b int }; type B int",
    "var _ chan int",
    "var _ <-chan int",
    "var _ chan<- int",
    "for n++; ; \{}",
    "for ; ; n++ \{}",
    "if true \{ n++ }; n++",
    "if true \{ n++; n++ }",
    "if true \{ n++ } else \{ n++ }",
    "switch \{ case true: n++; default: }",
    "switch \{ case true: default: n++ }",
  ]
  prints = statements.flat_map(statement => {
    prints_of(
      "type b int; "
        + announce.replace("} }", "}; var (s []any; n int); _, _ = s, n; {statement} }")
    )
  })

  expect Set.of(prints).size == statements.size
}

test "nor does it matter where a declaration is, or what's beside it" {
  other = `func g(m map[int]int) (last int) { for k := range m { last = k }; return }`
  helper = `var hook func(); func note() { hook() }`
  step = `func f(m map[int]int) { for range m { note() }; _ = func() { for range m { note() } } }`
  before = prints_in([file("a.go", "{step}\n{helper}")])
  expect prints_in([file("a.go", "{helper}\n{other}"), file("z.go", "\n\n{step}")])[1..] == before
}

test "a name that comes from another import is a change" {
  (one, other, call) = each(
    (`"math/rand"`, `"math/rand/v2"`, "rand.Int()"),
    (`. "math/rand"`, `. "math/rand/v2"`, "Int()"),
    (`. "strings"`, `. "bytes"`, "Reader\{}"),
  )
  rest = announce.replace("} }", "}; _ = {call} }")
  expect prints_in([file("a.go", "import {one}; {rest}")])
    != prints_in([file("a.go", "import {other}; {rest}")])
}

test "so is a change to what the report says" {
  total = `func f(m map[int]T, say func()) (n T) { for _, v := range m { say(); n += v }; return }`
  expect prints_of("type T int; {total}") != prints_of("type T string; {total}")
  expect prints_of("type T int; {total}") == prints_of("type T uint8; {total}")
}

test "each loop has its own, however alike they are" {
  source = each(
    `func f() { LOOP; LOOP }`,
    `func f() { LOOP; func() { LOOP }() }`,
    `func f() { _, _ = maps.Keys(m), maps.Keys(m) }`,
    `func f() { LOOP }; func g() { LOOP }`,
    `func init() { LOOP }; func init() { LOOP }`,
    `var _ = func() { LOOP }; var _ = func() { LOOP }`,
  )
  prints = prints_of(
    "var m map[int]int; var say func(); " + source.replace("LOOP", "for range m \{ say() }")
  )
  expect prints is [first, second] and first != second
}

test "a loop keeps its own when others come and go, or change places with it" {
  twice = `
    func f(a A, b B, say func()) {
      { m := a; for range m { say() } }
      { m := b; for range m { say() } }
    }
    `
  both = prints_of("type A map[int]int; type B map[int]int; {twice}")
  expect prints_of("type A []int; type B map[int]int; {twice}") == both[1..]
  expect prints_of("type A map[int]int; type B []int; {twice}") == both[..1]

  // On one line, a function's own loops are listed before those of its literals.
  nested = `
    func f(m map[int]int, say func()) { _ = func() { for range m { say() } }
      for range m { say() } }
    `
  expect prints_of(nested.replace("\n", ";")) == prints_of(nested).reversed()
}

// Says whether f's loop is changed by an edit to what has EDIT in its body. The statement follows
// the loop, so the report says nothing of it.
fn is_reached(statement: Str, declarations: Str) -> Bool {
  source = announce.replace("} }", "}\n{statement}\n}\n{declarations}")
  expect source.contains("EDIT")
  prints_of(source.replace("EDIT", "")) != prints_of(source.replace("EDIT", "println();"))
}

test "a function that's named is reached, and so on from that" {
  expect is_reached("g()", `func g() { EDIT }`)
  expect is_reached("_ = g", `func g() { h() }; func h() { g(); i() }; func i() { EDIT }`)
  expect is_reached("defer func() \{ go g[int]() }()", `func g[T any]() { EDIT }`)
  expect is_reached(
    each("new(A).g()", "_ = A\{}.g", "_ = A.g", "B\{}.g()"),
    `type A struct{}; type B struct{ A }; func (A) g() { EDIT }`,
  )
  expect is_reached("A[int]\{}.g()", `type A[T any] struct{}; func (A[T]) g() { EDIT }`)
}

test "a caller, a namesake or a variable's value isn't" {
  expect not is_reached("", `func g() { f(nil, func(int) { EDIT }) }`)
  expect not is_reached("g := say; g(1)", `func g() { EDIT }`)
  expect not is_reached("A(0).g()", `type (A int; B int); func (A) g() {}; func (B) g() { EDIT }`)
  expect not is_reached("A(0).g()", `type A int; func (A) g() {}; func (A) H() { EDIT }`)
  expect not is_reached("hook()", `var hook = func() { EDIT }`)
}

const effects = `
  type Effect interface { Tick(int); end() }
  type Boost struct{}
  type Timer struct{}
  type Lasting struct{ Boost; Timer }
  func (Timer) end() {}
  var e Effect
  `

test "a method is reached through an interface or a type parameter" {
  statement = each(
    "e.Tick(1)",
    "_ = e.Tick",
    "_ = Effect.Tick",
    "struct\{ Effect }\{e}.Tick(1)",
    "any(e).(interface\{ Tick(n int) }).Tick(1)",
    "tick(Lasting\{})",
    "give[int](Boost\{}, 1)",
  )
  helpers = `
    func tick[E Effect](e E) { e.Tick(1) }
    func give[N any](to interface{ Tick(N) }, n N) { to.Tick(n) }
    `
  method = each(
    `func (Boost) Tick(int) { EDIT }`,
    `func (Boost) Tick(int) { g() }; func g() { EDIT }`,
    `func (Boost) Tick(int) {}; type Slow[N any] struct{}; func (*Slow[N]) Tick(N) { EDIT }`,
  )
  expect is_reached(statement, "{effects}\n{helpers}\n{method}")
}

test "one with another name or signature isn't, nor a function with its name" {
  other = each(
    `func (Boost) Name() { EDIT }`,
    `func (Boost) end() { EDIT }`,
    `func (Timer) Tick(string) { EDIT }`,
    `func Tick(int) { EDIT }`,
  )
  expect not is_reached("e.Tick(1)", "{effects}\nfunc (Boost) Tick(int) \{}\n{other}")
}

test "a new method behind an interface is a change, and a new type alone isn't" {
  step = "{effects}\nfunc Step(m map[int]Effect) \{ for _, e := range m \{ e.Tick(1) } }"
  expect prints_of("{step}; func (Boost) Tick(int) \{}") != prints_of(step)
  expect prints_of("{step}; type Other struct \{ Effect }") == prints_of(step)
}

const players = `
  type Player struct { runs int }
  type Team struct { Captain *Player }
  type Umpire struct{}
  var (p Player; ps []Player; u Umpire)
  `

test "what the library is given doesn't bring in methods that it can't call" {
  (statement, method) = each(
    ("fmt.Println(1, u)", `func (Player) String() string { EDIT return "" }`),
    ("fmt.Println(p)", `func (Player) Bat() { EDIT }`),
    ("fmt.Println(any(p))", `func (Player) Bat() { EDIT }`),
    ("sort.Slice(ps, nil)", `func (Player) String() string { EDIT return "" }`),
    ("sort.Sort(sort.IntSlice(nil))", `func (Player) Less(i, j int) bool { EDIT return true }`),
    ("_ = slices.Clone(ps)", `func (Player) Bat() { EDIT }`),
    ("new(rand.Rand).Intn(6)", `func (Player) Bat() { EDIT }`),
    ("new(sync.Map).Store(1, p)", `func (Player) Bat() { EDIT }`),
    ("new(strings.Builder).WriteString(\"\")", `func (Player) Bat() { EDIT }`),
    ("_ = reflect.ValueOf(p)", `func (Player) bat() { EDIT }`),
    ("var visit func(Player); visit(p)", `func (Player) Bat() { EDIT }`),
    ("var visit func(any); visit(u)", `func (Player) Bat() { EDIT }`),
    ("visit(p, nil)", `func visit[T any](x T, f func(T)) { f(x) }; func (Player) Bat() { EDIT }`),
  )
  expect not is_reached(statement, "{players}\n{method}")
}

test "a method that the library may call is reached" {
  statement = each(
    "fmt.Println(p)",
    "fmt.Println([]map[int]Team\{})",
    "var x any; fmt.Println(x)",
    "show := fmt.Println; show(p)",
    "var show func(string, ...any); show(\"\", 1, p)",
    "var out interface\{ Print(any) }; out.Print(p)",
    "var show func(fmt.Stringer); show(p)",
    "_ = reflect.TypeOf(0)",
    "panic(p)",
  )
  expect is_reached(statement, "{players}\nfunc (Player) String() string \{ EDIT return \"\" }")
}

test "a loop's fingerprint is the same in every build that has the same code" {
  source = `
    import ("bufio"; "encoding/json"; "fmt"; "os"; "sync"; "time")
    type Out struct { at time.Time; lock sync.Mutex }
    func (*Out) Error() string { return "" }
    func (*Out) String() string { return "" }
    func (*Out) Write([]byte) (int, error) { return 0, nil }
    type Player struct{}
    func (Player) Bat() {}
    func (Player) String() string { return "" }
    func a(m map[int]int) { for k := range m { fmt.Fprintln(os.Stderr, k, time.Now()) } }
    func b(m map[int]int) { for range m { os.Stdout.WriteString("") } }
    func c(m map[int]int) { for k := range m { json.NewEncoder(bufio.NewWriter(os.Stdout)).Encode(k) } }
    `
  sources = [file("a.go", source), file("b_windows.go", "func Windows() \{}")]
  system = each("android/arm", "ios/arm64", "windows/amd64", "js/wasm")
  expect prints_in(sources, Build { system }) == prints_in(sources, Build { system: "linux/amd64" })
}
