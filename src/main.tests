// These tests run the real main on a simulated machine.
import server/scenarios { CommandResult, run_command }

fn refusal(message: Str) -> CommandResult {
  CommandResult { exit_code: 2, stderr: "replay-order: {message}\n" }
}

test "a package that can't be checked is refused" with scenarios {
  files = [
    ("syntax/a.go", "package a\nfunc f() \{"),
    ("types/a.go", "package a\nvar x int = y"),
    ("imports/a.go", "package a\nimport _ \"example.com/dice\""),
    ("empty/a_test.go", "package a"),
  ]
  scenarios.run(main, autostart: false, files: files.map(x => (x.0, x.1.bytes)), () => {
    expect run_command("syntax") == refusal("a.go:2:11: expected '}', found 'EOF'")
    expect run_command("types") == refusal("a.go:2:13: undefined: y")
    expect run_command("imports") == refusal(
      "a.go:2:10: could not import example.com/dice "
        + "(a self-contained package imports only the standard library)"
    )
    expect run_command("empty") == refusal("empty has no Go files")
    expect run_command("missing") == refusal("\"missing\": no such file or folder")
  })
}

test "a package's files are checked together, apart from those that aren't built" with scenarios {
  files = [
    ("game/a.go", "package a\nimport \"math/rand\"\nvar x = rand.Intn(faces)"),
    ("game/b.go", "package a\nconst faces = 6"),
    ("game/b_test.go", "not Go"),
    ("game/tool.go", "//go:build ignore\n\npackage main"),
  ]
  scenarios.run(main, autostart: false, files: files.map(x => (x.0, x.1.bytes)), () => {
    expect run_command("game") == CommandResult {
      stdout: "0 loops over maps: 0 order-dependent, 0 unknown, 0 harmless\n",
      stderr: "replay-order: build constraints leave out tool.go, so it wasn't checked\n",
    }
  })
}

test "a folder isn't a source, whatever its name" with scenarios {
  files = [
    ("game/a.go", "package a"),
    ("game/assets.go/pitch.txt", "green"),
    ("game/go.mod/notes.txt", "old"),
  ]
  scenarios.run(main, autostart: false, files: files.map(x => (x.0, x.1.bytes)), () => {
    expect run_command("game")
      == CommandResult { stdout: "0 loops over maps: 0 order-dependent, 0 unknown, 0 harmless\n" }
  })
}

test "a loop with an unknown effect is reported, and the exit code is 1" with scenarios {
  source = "package a\nimport \"maps\"\nvar m map[int]int\nvar keys = maps.Keys(m)"
  scenarios.run(main, autostart: false, files: [("game/a.go", source.bytes)], () => {
    expect run_command("game") == CommandResult {
      exit_code: 1,
      stdout: """
        a.go:4: unknown (over m, in var)
          line 4, unknown effect: it calls maps.Keys, and where the entries go isn't followed

        1 loop over maps: 0 order-dependent, 1 unknown, 0 harmless

        """,
    }
  })
}

test "before Go 1.22, a pointer to the loop's variable leads to the last entry" with scenarios {
  source =
    "package a\nfunc f(m map[int]int, out map[int]*int) \{ for k, v := range m \{ out[k] = &v } }"
  files = [("game/a.go", source.bytes), ("game/go.mod", "module a\n\ngo 1.21\n".bytes)]
  scenarios.run(main, autostart: false, files: files, () => {
    expect run_command("game") == CommandResult {
      exit_code: 1,
      stdout: """
        a.go:2: unknown (over m, in f)
          line 2, unknown effect: it may keep a reference to v, which all entries share before Go 1.22
          line 2, collecting: out is only changed in each entry's own place

        1 loop over maps: 0 order-dependent, 1 unknown, 0 harmless

        """,
    }
  })
}

const score = """
  package game

  func Total(runs map[string]int) (n int) \{
  \tfor _, r := range runs \{
  \t\tn += r
  \t}
  \treturn n
  }

  """

const catcher = """
  package game

  func Catcher(near map[string]bool) (who string) \{
  \tfor name := range near \{
  \t\twho = name
  \t}
  \treturn who
  }

  """

// Runs the command on a folder named game, which has these files.
fn run_on(files: [(Str, Str)], options: Str = "") -> CommandResult {
  for (name, contents) in files { scenarios.write_file("game/{name}", contents) }
  run_command("{options} game")
}

fn unnamed_build(names: Str) -> Text {
  "replay-order: build constraints leave out {names}, "
    + "so name the build to check with --system OS/ARCH or --tags A,B\n"
}

test "a package with a file for another system is refused" with scenarios {
  scenarios.run(main, autostart: false, () => {
    expect run_on([("score.go", score), ("catch_android.go", catcher)])
      == CommandResult { exit_code: 2, stderr: unnamed_build("catch_android.go") }
  })
}
