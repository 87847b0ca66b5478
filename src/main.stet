// replay-order [--system OS/ARCH] [--tags A,B]
//   [--reviewed LIST [--accept FILE:LINE --because REASON]] PACKAGE
import cli
import grants
import io
import settings
import system
import ./acceptances { Acceptance, BadLine, LoopKey, is_reason, with_acceptance }
import ./findings { verdict }
import ./fingerprints { fingerprints }
import ./loops
import ./memory { Memory }
import ./report { report }
import ./review { BadPlace, keys_at, review, unused }
import ./syntax { Build, Go, SkippedFile, Source }

// Reports which loops over maps in a Go package depend on the order of the entries. Exits with 0 if
// all are harmless or accepted, 1 if any isn't, and 2 if the package can't be checked.
data Options {
  package: cli.File,      // the package's folder
  system: Text?,          // check it as Go builds it for this system, and not for this machine's
  tags: Text?,            // set build tags, as Go's -tags does
  reviewed: cli.File?,    // the file that lists the loops that you've accepted
  accept: Text?,          // add the loops at this place in the report to LIST
  because: cli.AnyText?,  // why they're safe
}
  where accept is none or (reviewed is not none and because is not none),
    "--accept needs --reviewed and --because",
    because is none or accept is not none, "--because needs --accept",
    because is none or is_reason(because?.text() else ""),
    "--because needs a reason that isn't blank and has no line break"

Options is cli.Cli {
  package as "PACKAGE",
  system as "--system OS/ARCH",
  tags as "--tags A,B",
  reviewed as "--reviewed LIST",
  accept as "--accept FILE:LINE",
  because as "--because REASON"
}

data Request { place: Text, reason: Text }

type NoSources {}
type UnnamedBuild { left_out: List<Text> }

fn UnnamedBuild.message(self) -> Text {
  "build constraints leave out {@left_out.join(", ")}, "
    + "so name the build to check with --system OS/ARCH or --tags A,B"
}

// The go command ignores the names that begin with a dot or an underscore.
fn is_source(name: Str) -> Bool {
  name.ends_with(".go")
    and not name.ends_with("_test.go")
    and not name.starts_with(".")
    and not name.starts_with("_")
}

fn read_sources(folder: Path) -> List<Source> {
  var names = List<Text>()
  for name in io.list_names(folder) {
    if not is_source(name) and name != "go.mod" { continue }
    if io.stat("{folder}/{name}")?.kind != :folder { names.push(name) }
  }

  if not names.any(name => is_source(name)) { fail NoSources {} }
  names.map(name => Source { name, contents: io.read("{folder}/{name}") })
}

// Warns of each file that may go unchecked, and fails if there are others.
fn allow_skipping(files: [SkippedFile], build: Build) {
  claim fails == (build == Build {} and files.any(file => not file.is_marked_ignore))

  is_named = build.system is not none or build.tags is not none
  var left_out = List<Text>()
  for file in files {
    if is_named or file.is_marked_ignore {
      io.print_error("replay-order: build constraints leave out {file.name}, so it wasn't checked")
    } else {
      left_out.push(file.name)
    }
  }

  if not left_out.is_empty() { fail UnnamedBuild { left_out } }
}

fn read_acceptances(list: Path) -> List<Acceptance> {
  acceptances.parse(io.read(list)).filter_map(line => line)
}

// Returns all the acceptances that the list now has.
fn save_acceptances(list: Path, keys: [LoopKey], reason: Str) -> List<Acceptance> {
  var lines = List<Acceptance?>()
  io.update(list, contents => {
    lines = acceptances.parse(contents else [])
    for key in keys { lines = with_acceptance(lines, Acceptance { key, reason }) }
    acceptances.format(lines).into_bytes()
  })

  lines.filter_map(line => line)
}

fn run(folder: Path, build: Build, list: Path?, request: Request?) -> u8 {
  // It prints the report of the package that it read, and the exit code agrees with that.
  claim if succeeds {
    any Go.read(_, _, _) returned package {
      any loops.check(memory) returned checked {
        any review(reviewed, _, _) returned entries {
          identical(memory.package, package)
            and identical(reviewed, checked)
            and io.printed() == report(entries).join("").bytes
            and result == if entries.all(entry => entry.passes()) { 0 } else { 1 }
        }
      }
    }
  }

  // With no list, only harmless loops pass. With any list, a floating-point total doesn't.
  claim if succeeds {
    any loops.check(_) returned checked {
      is_harmless = checked.all(found => verdict(found.findings) == :harmless)
      has_total = checked.any(found => found.findings.any(its => its.reason == :float_total))
      (not is_harmless or result == 0)
        and (not has_total or result == 1)
        and (is_harmless or list is not none or result == 1)
    }
  }

  // Only --accept writes, and only to the list.
  claim never uses files except [files.read, io.update]
  claim before io.update(path, _, _, _) { list == path and request is not none }
  claim io.update.calls.size <= 1

  // Unless the build is named, a package is only read if all that's left out is marked ignore.
  claim before Go.read(sources_read, build_read, _) {
    any Go.skipped(sources_seen, build_seen) returned files {
      sources_seen == sources_read
        and build_seen == build
        and build_read == build
        and (build != Build {} or files.all(file => file.is_marked_ignore))
    }
  }

  goroot = grants.readable(settings.path("GOROOT") else "/usr/local/go")
  sources = read_sources(folder)

  // This comes first, since a package may not compile without the files that are left out.
  allow_skipping(Go.skipped(sources, build), build)
  package = Go.read(sources, build, goroot)
  checked = loops.check(Memory.new(package))
  var prints: List<Text?> = List.filled(checked.size, none), accepted = List<Acceptance>()
  if list is some(path) {
    prints = fingerprints(checked, Go.outline(sources, build, goroot))
    accepted = match request {
      none => read_acceptances(path)
      some(Request { place, reason }) =>
        save_acceptances(path, keys_at(place, checked, prints), reason)
    }
  }

  entries = review(checked, prints, accepted)
  for Acceptance { key, reason } in unused(accepted, entries) {
    io.print_error("replay-order: an acceptance in {key.function} holds for no loop: \"{reason}\"")
  }

  io.write_stdout(report(entries).join(""))
  if entries.all(entry => entry.passes()) { 0 } else { 1 }
}

fn main() -> u8 {
  claim every run(_, _, _, _) returned code { result == code }
  claim if run failed _ { result == 2 }
  claim after cli.read<Options>(_, _, _, _, _) returned _ { run called }

  options = cli.read<Options>("replay-order") catch e { return cli.report(e) }
  build = Build { system: options.system, tags: options.tags }
  request: Request? = match (options.accept, options.because) {
    (some(place), some(reason)) => Request { place, reason: reason.text() }
    else => none
  }

  run(options.package.path(), build, options.reviewed?.path(), request) catch e {
    io.report(2, match e {
      syntax.Rejected(rejected) => "replay-order: {system.unquoted_line(rejected.message)}"
      NoSources(_) => "replay-order: {options.package} has no Go files"
      UnnamedBuild(unnamed) => "replay-order: {system.unquoted_line(unnamed.message())}"
      BadLine(bad) => {
        list = options.reviewed else panic("only a list has lines")
        "replay-order: {list}: line {bad.number} is neither blank nor an acceptance"
      }
      BadPlace(bad) => "replay-order: {system.unquoted_line(bad.message())}"
      io.Error(problem) => "replay-order: {problem}"
      settings.Invalid(problem) => "replay-order: {problem}"
    })
  }
}
