// Builds the Go packages that the tests check.
import grants
import ./findings { Finding, carriers, principal }
import ./loops
import ./memory { Memory }
import ./syntax { Build, Go, Package, Source }

const usable_imports: List<Text> = [
  "cmp", "encoding/pem", "fmt", "io", "iter", "log", "log/slog", "maps", "math", "math/rand", "os",
  "reflect", "slices", "sort", "strings", "sync", "time", "unsafe",
]

// Reads declarations as a package that imports what they use. They begin on line 1.
pub fn read(declarations: Str) -> Package {
  Go.read(sources_of(declarations), Build {}, grants.readable("go"))
}

pub fn sources_of(declarations: Str) -> List<Source> {
  imports = usable_imports
    .filter(path => uses_package(declarations, path.cut_last('/').1 else path))
    .map(path => "import \"{path}\"; ")
  contents = "package game; {imports.join("")}{declarations}"
  [
    Source { name: "game.go", contents: contents.into_bytes() },
    Source { name: "go.mod", contents: copy "module game\ngo 1.24".bytes },
  ]
}

// `slog.Info` doesn't use log.
fn uses_package(declarations: Str, name: Str) -> Bool {
  before = declarations.split_text("{name}.")
  before[..before.size - 1].any(text => not (text.bytes.last() is some(c) and c.is_letter()))
}

const game = `
  type Player struct { name string; runs, balls int; x, speed float64; isOut bool; shots []int }
  type Game struct { total, best int; catcher string; names []string; runs map[string]int }
  var (
    n, total, best int; sum, nearest float64; who, text string; found bool
  )
  `

pub fn first_findings(body: Str, helpers: Str) -> List<Finding> {
  package = read(
    "{game}\nfunc f(runs map[string]int, gaps map[string]float64, players map[string]*Player, "
      + "g *Game) (result any) \{\n{body}\nreturn }\n{helpers}"
  )
  loops.check(Memory.new(package)).remove(0).findings
}

// Checks a function's body, and sums up the first loop's findings as "NAME reason, ...".
pub fn findings_in(body: Str, helpers: Str = "") -> Text {
  principal(first_findings(body, helpers))
    .map(finding => {
      if finding.name.is_empty() {
        "{finding.reason.name}"
      } else {
        "{finding.name} {finding.reason.name}"
      }
    })
    .join(", ")
}

// The same, for the body of a loop over a map[string]int.
pub fn findings_of(body: Str, helpers: Str = "") -> Text {
  findings_in("for k, v := range runs \{ _, _ = k, v; {body} }", helpers)
}

pub fn carriers_of(body: Str, helpers: Str = "") -> List<Text> {
  carriers(first_findings("for k, v := range runs \{ _, _ = k, v; {body} }", helpers))
}
