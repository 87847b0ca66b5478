// Builds the Go packages that the tests check.
import grants
import ./syntax { Go, Package, Source }

const usable_imports: List<Text> = [
  "cmp", "fmt", "maps", "math", "math/rand", "slices", "sort", "strings", "sync", "unsafe",
]

// Reads declarations as a package that imports what they use. They begin on line 1.
pub fn read(declarations: Str) -> Package {
  imports = usable_imports
    .filter(path => declarations.contains("{path.cut_last('/').1 else path}."))
    .map(path => "import \"{path}\"; ")
  contents = "package game; {imports.join("")}{declarations}"
  Go.read([Source { name: "game.go", contents: contents.into_bytes() }], grants.readable("go"))
}
