// Builds the Go packages that the tests check.
import grants
import ./findings { Finding, carriers, principal }
import ./loops
import ./memory { Memory }
import ./syntax { Build, Go, Package, Source }

const usable_imports: List<Text> = [
  "cmp", "encoding/pem", "fmt", "io", "iter", "log", "log/slog", "maps", "math", "math/rand", "os",
  "reflect", "slices", "sort", "strings", "sync", "time", "unsafe",
]

// Reads declarations as a package that imports what they use. They begin on line 1.
pub fn read(declarations: Str) -> Package {
  Go.read(sources_of(declarations), Build {}, grants.readable("go"))
}

pub fn sources_of(declarations: Str) -> List<Source> {
  imports = usable_imports
    .filter(path => uses_package(declarations, path.cut_last('/').1 else path))
    .map(path => "import \"{path}\"; ")
  contents = "package game; {imports.join("")}{declarations}"
  [
    Source { name: "game.go", contents: contents.into_bytes() },
    Source { name: "go.mod", contents: copy "module game\ngo 1.24".bytes },
  ]
}

// `slog.Info` doesn't use log.
fn uses_package(declarations: Str, name: Str) -> Bool {
  before = declarations.split_text("{name}.")
  before[..before.size - 1].any(text => not (text.bytes.last() is some(c) and c.is_letter()))
}

const game = `
  type Player struct { name string; runs, balls int; x, speed float64; isOut bool; shots []int }
  type Game struct { total, best int; catcher string; names []string; runs map[string]int }
  var (
    n, total, best int; sum, nearest float64; who, text string; found bool
  )
  `

// Checks the declarations beside the game's, and returns the findings of their first loop.
fn first_findings_in_package(declarations: Str) -> List<Finding> {
  loops.check(Memory.new(read("{game}\n{declarations}"))).remove(0).findings
}

// The body comes before the helpers, so its loop is the first even if they have loops too.
pub fn first_findings(body: Str, helpers: Str) -> List<Finding> {
  first_findings_in_package(
    "func f(runs map[string]int, gaps map[string]float64, players map[string]*Player, "
      + "g *Game) (result any) \{\n{body}\nreturn }\n{helpers}"
  )
}

fn summary(findings: [Finding]) -> Text {
  principal(findings)
    .map(finding => {
      if finding.name.is_empty() {
        "{finding.reason.name}"
      } else {
        "{finding.name} {finding.reason.name}"
      }
    })
    .join(", ")
}

// Sums up the first loop's findings as "NAME reason, ...". It takes whole declarations, for a loop
// whose function needs a signature of its own, such as one with a named list or a type parameter.
pub fn findings_in_package(declarations: Str) -> Text {
  summary(first_findings_in_package(declarations))
}

// The same, for a function's body.
pub fn findings_in(body: Str, helpers: Str = "") -> Text { summary(first_findings(body, helpers)) }

// The same, for the body of a loop over a map[string]int.
pub fn findings_of(body: Str, helpers: Str = "") -> Text {
  findings_in("for k, v := range runs \{ _, _ = k, v; {body} }", helpers)
}

pub fn carriers_of(body: Str, helpers: Str = "") -> List<Text> {
  carriers(first_findings("for k, v := range runs \{ _, _ = k, v; {body} }", helpers))
}
