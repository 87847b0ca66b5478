// Runs the real main on a simulated machine. This file has the helpers for that, and tests which
// packages are read. The other tests of the whole command are in command/, by subject.
import server/scenarios { CommandResult, run_command }

with scenarios

// The commands in the scene share a disk, which is empty at first.
pub fn on_one_machine(scene: fn()) { scenarios.run(main, autostart: false, scene) }

// Within a scene, writes these files into the folder `game`, and runs the command on that.
pub fn run_on(files: [(Str, Str)], options: Str = "") -> CommandResult {
  for (name, contents) in files { scenarios.write_file("game/{name}", contents) }
  run_command("{options} game")
}

// The same, on a machine of its own.
pub fn run_once(files: [(Str, Str)], options: Str = "") -> CommandResult {
  var outcome = CommandResult {}
  on_one_machine(() => outcome = run_on(files, options))
  outcome
}

pub fn accept(place: Str, reason: Str = "Read it") -> Text {
  "--reviewed reviewed.txt --accept '{place}' --because '{reason}'"
}

pub fn refusal(message: Str) -> CommandResult {
  CommandResult { exit_code: 2, stderr: "replay-order: {message}\n" }
}

pub fn warning(name: Str) -> Text {
  "replay-order: build constraints leave out {name}, so it wasn't checked\n"
}

pub fn lapsed(function: Str, reason: Str) -> Text {
  "replay-order: an acceptance in {function} holds for no loop: \"{reason}\"\n"
}

pub fn headings(outcome: CommandResult) -> List<Text> {
  outcome.stdout.lines().filter(line => line.contains(".go:")).map(line => line.cut_text(" (").0)
}

test "a package that can't be checked is refused" {
  files: List<(Str, Str)> = [
    ("syntax/a.go", "package a\nfunc f() \{"),
    ("types/a.go", "package a\nvar x int = y"),
    ("imports/a.go", "package a\nimport _ \"example.com/dice\""),
    ("empty/a_test.go", "package a"),
  ]
  on_one_machine(() => {
    for (path, contents) in files { scenarios.write_file(path, contents) }
    expect run_command("syntax") == refusal("a.go:2:11: expected '}', found 'EOF'")
    expect run_command("types") == refusal("a.go:2:13: undefined: y")
    expect run_command("imports") == refusal(
      "a.go:2:10: could not import example.com/dice "
        + "(a self-contained package imports only the standard library)"
    )
    expect run_command("empty") == refusal("empty has no Go files")
    expect run_command("missing") == refusal("\"missing\": no such file or folder")
  })
}

test "a package's files are checked together, apart from those that aren't built" {
  files: List<(Str, Str)> = [
    ("a.go", "package a\nimport \"math/rand\"\nvar x = rand.Intn(faces)"),
    ("b.go", "package a\nconst faces = 6"),
    ("b_test.go", "not Go"),
    ("tool.go", "//go:build ignore\n\npackage main"),
  ]
  expect run_once(files) == CommandResult {
    stdout: "0 loops over maps: 0 order-dependent, 0 unknown, 0 harmless\n",
    stderr: "replay-order: build constraints leave out tool.go, so it wasn't checked\n",
  }
}

test "a folder isn't a source, whatever its name" {
  files: List<(Str, Str)> = [
    ("a.go", "package a"),
    ("assets.go/pitch.txt", "green"),
    ("go.mod/notes.txt", "old"),
  ]
  expect run_once(files)
    == CommandResult { stdout: "0 loops over maps: 0 order-dependent, 0 unknown, 0 harmless\n" }
}
