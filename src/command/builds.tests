// Which files a build has, and which version of Go they're judged by.
import server/scenarios { CommandResult }
import ./games { catcher, catcher_report, score, score_entry }
import ../main { on_one_machine, refusal, run_on, run_once, warning }

with scenarios

const score_report = score_entry + "\n1 loop over maps: 0 order-dependent, 0 unknown, 1 harmless\n"

fn unnamed_build(names: Str) -> Text {
  "replay-order: build constraints leave out {names}, "
    + "so name the build to check with --system OS/ARCH or --tags A,B\n"
}

test "a package with a file for another system is refused" {
  expect run_once([("score.go", score), ("catch_android.go", catcher)])
    == CommandResult { exit_code: 2, stderr: unnamed_build("catch_android.go") }
}

test "a named build's files are checked, and the others only get a warning" {
  files: List<(Str, Str)> = [("score.go", score), ("catch_android.go", catcher)]
  expect run_once(files, "--system android/arm64")
    == CommandResult { exit_code: 1, stdout: catcher_report("catch_android.go", 4) }
  for options in ["--system windows/amd64", "--tags demo", "--tags ''"] {
    expect run_once(files, options)
      == CommandResult { stdout: score_report, stderr: warning("catch_android.go") }
  }
}

test "tags choose files" {
  nets = "//go:build practice && !ranked\n\n{catcher}"
  files: List<(Str, Str)> = [("score.go", score), ("nets.go", nets)]
  expect run_once(files, "--tags demo,practice")
    == CommandResult { exit_code: 1, stdout: catcher_report("nets.go", 6) }
  expect run_once(files, "--tags practice,ranked")
    == CommandResult { stdout: score_report, stderr: warning("nets.go") }
}

test "a loop is judged by the named system's helpers and standard library" {
  files: List<(Str, Str)> = [
    (
      "field.go",
      "package game\n\nfunc Greet(near map[string]bool) \{\n"
        + "\tfor name := range near \{\n\t\tnote(name)\n\t}\n}\n",
    ),
    (
      "note_js.go",
      "package game\n\nimport \"syscall/js\"\n\nvar page js.Value\nvar last string\n\n"
        + "func note(name string) \{ last = name }\n",
    ),
    ("note_other.go", "//go:build !js\n\npackage game\n\nfunc note(name string) \{}\n"),
  ]
  expect run_once(files, "--system js/wasm") == CommandResult {
    exit_code: 1,
    stdout: """
      field.go:4: depends on order, carried out by last (over near, in Greet)
        line 5 (in note), choosing a winner: last keeps the value from whichever entry sets it last

      1 loop over maps: 1 order-dependent, 0 unknown, 0 harmless

      """,
    stderr: warning("note_other.go"),
  }
}

test "one build's standard library isn't taken for another's" {
  source = "package game; import \"math/bits\"; var _ [32]int = [bits.UintSize]int\{}"
  on_one_machine(() => {
    expect run_on([("a.go", source)], "--system android/arm").exit_code == 0
    expect run_on([("a.go", source)], "--system android/arm64").exit_code == 2
  })
}

test "the cgo tag chooses the package's files, and not the library's that need C" {
  source = "//go:build cgo\n\npackage game; import _ \"net\""
  expect run_once([("score.go", score), ("online.go", source)], "--system android/arm64 --tags cgo")
    == CommandResult { stdout: score_report }
}

test "a system that Go doesn't know is refused" {
  value = each(
    "androd/arm64",
    "android/arm46",
    "arm64/android",
    "linux/linux",
    "arm64/arm64",
    "linux/test",
    "test/amd64",
    "unix/amd64",
    "linux/gc",
    "gc/amd64",
    "Linux/amd64",
    "x_linux/amd64",
    "linux/amd64.v1",
    "linux/amd64/v1",
    "linux/amd64 ",
    "android",
    "android/",
    "/arm64",
    "/",
    "",
  )
  expect run_once([("score.go", score), ("catch_android.go", catcher)], "--system '{value}'")
    == refusal("--system \"{value}\" isn't an OS/ARCH that Go knows, such as android/arm64")
}

test "each file that's left out is named, even if the rest can't be compiled" {
  rest = each(
    "package game; var _ = Catcher",
    "package game; func f() \{",
    "//go:build ignore\n\npackage main",
  )
  files: List<(Str, Str)> = [
    ("a.go", rest),
    ("catch_android.go", catcher),
    ("catch_ios.go", catcher),
  ]
  warnings = if rest.contains("ignore") { warning("a.go") } else { "" }
  expect run_once(files) == CommandResult {
    exit_code: 2,
    stderr: warnings + unnamed_build("catch_android.go, catch_ios.go"),
  }
}

test "a file that's marked ignore only gets a warning, and a test file doesn't" {
  name = each("tool.go", "tool_android.go")
  header = each(
    "//go:build ignore\n\n",
    "//go:build ignore\n",
    "\u{feff}//go:build ignore\r\n\r\n",
    "// Copyright\n\n/* and\nmore */\n  //go:build\tignore \n// +build ignore\n\n",
  )
  files: List<(Str, Str)> = [("score.go", score), ("a_android_test.go", catcher)]
  expect run_once(files + [(name, header + catcher)])
    == CommandResult { stdout: score_report, stderr: warning(name) }
}

test "no other mention of ignore lets a file go unchecked" {
  source = each(
    "//go:build ignore && android\n\npackage game",
    "//go:build ignore || android\n\npackage game",
    "//go:build !ignore\n\npackage game",
    "//go:build ignored\n\npackage game",
    "//go:build ignore\n//go:build android\n\npackage game",
    "// +build ignore\n\npackage game",
    "// go:build ignore\n\npackage game",
    "/*\n//go:build ignore\n*/\n\npackage game",
    "/* not */ //go:build ignore\n\npackage game",
    "package game\n\n//go:build ignore\n",
  )
  expect run_once([("score.go", score), ("catch_android.go", source)])
    == CommandResult { exit_code: 2, stderr: unnamed_build("catch_android.go") }
}

test "before Go 1.22, a pointer to the loop's variable leads to the last entry" {
  source =
    "package a\nfunc f(m map[int]int, out map[int]*int) \{ for k, v := range m \{ out[k] = &v } }"
  expect run_once([("a.go", source), ("go.mod", "module a\n\ngo 1.21\n")]) == CommandResult {
    exit_code: 1,
    stdout: """
      a.go:2: unknown (over m, in f)
        line 2, unknown effect: it may keep a reference to v, which all entries share before Go 1.22
        line 2, collecting: out is only changed in each entry's own place

      1 loop over maps: 0 order-dependent, 1 unknown, 0 harmless

      """,
  }
}

test "where nothing in the folder names a version, loop variables may be shared" {
  files: List<(Str, Str)> = [
    (
      "copy.go",
      """
        package game

        func Shared(runs map[string]int, out map[string]*int) \{
        \tfor k, v := range runs \{
        \t\tout[k] = &v
        \t}
        }

        func Copied(runs map[string]int, out map[string]*int) \{
        \tfor k, v := range runs \{
        \t\tc := v
        \t\tout[k] = &c
        \t}
        }

        """,
    ),
    (
      "newer.go",
      """
        //go:build go1.22

        package game

        func Newer(runs map[string]int, out map[string]*int) \{
        \tfor k, v := range runs \{
        \t\tout[k] = &v
        \t}
        }

        """,
    ),
  ]
  on_one_machine(() => {
    scenarios.write_file("go.mod", "module cricket\n\ngo 1.21\n")
    expect run_on(files) == CommandResult {
      exit_code: 1,
      stdout: """
        copy.go:4: unknown (over runs, in Shared)
          line 4, unknown effect: it may keep a reference to v, which all entries share before Go 1.22
          line 5, collecting: out is only changed in each entry's own place

        copy.go:10: harmless (over runs, in Copied)
          line 12, collecting: out is only changed in each entry's own place
        newer.go:6: harmless (over runs, in Newer)
          line 7, collecting: out is only changed in each entry's own place

        3 loops over maps: 0 order-dependent, 1 unknown, 2 harmless

        """,
    }
  })
}
