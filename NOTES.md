# Notes

## Rules that must always hold
README.md's limits name the known cases that break rules 1, 4 and 6.

1. A loop that's called harmless gives the same outcome in every order. That's so even where two names
   lead to the same memory, and it never rests on a guess that Go is 1.22 or later.
2. A loop with an unknown effect is never called harmless.
3. A floating-point total is always flagged. One that the checker recognizes is never accepted, whatever
   LIST, the file that `--reviewed` names, says.
4. A collected list is harmless only if it's fully sorted before any other use.
5. A plain whole-number total is harmless.
6. Every loop over a map that's written in the checked files is listed exactly once. Each that depends on
   order names what carries the difference out, and no doubt about shared memory hides a sure carrier.
7. Logging never excuses anything else that a loop does, and never takes a carrier off a flagged loop.
8. Unless the build is named, the exit status is never 0 while a file went unchecked for its build
   constraints, apart from one that's marked `ignore`.
9. A loop passes only if it's harmless, or a person accepted that very loop and all that they accepted
   is unchanged. LIST never hides a loop, and never changes its verdict or its carriers.
10. Only `--accept` writes. It writes only LIST, whole or not at all, and keeps every other acceptance.
11. A committed acceptance keeps holding in a new version of the checker, unless a fix changes its
    loop's entry.

## Other rules
What "harmless" takes for granted:
- No iteration panics on a bad index or the like, and no other goroutine is using the same memory.
- Reflection gives no field's map, slice or pointer a second name, by filling the field in or by reading
  it out. That includes a `String` method that keeps its receiver, when fmt calls it on a named field.
- Nothing looks at the spare capacity behind a collected list, and a counter that indexes one
  doesn't overflow.
- No other package assigns the package's variables and fields, or passes them back in.
- The game never reads its log back, and no other package sends the log to code that changes the game.

What's checked:
- `--tags ''` names this machine's build with no tags. GOOS, GOARCH and GOFLAGS aren't read.
- `--system` takes any OS and any ARCH that Go knows in a file's name, even if it has no port for
  the pair. Tags such as `arm64.v8.0` are Go's defaults for that ARCH.
- cgo is off in a build for another system, so a file marked `//go:build cgo` is left out unless
  `--tags cgo` is given. A file that imports "C" is refused in every build, even where Go would leave it
  out. The standard library is always read with cgo off.
- `// +build ignore` and `//go:build ignore && linux` don't mark a file `ignore`.
- A build that leaves out every file is refused, even if it's named.
- `maps.Keys`, `maps.Values` and `maps.All` count as loops. They're followed in a `range`, in
  `slices.Sorted(…)` and in `xs := slices.Collect(…)`, and are otherwise unknown, as are
  `maps.DeleteFunc`, `maps.EqualFunc`, `sync.Map.Range` and reflection's ways through a map.
  So is an interface's method that has the name and the shape of one of those. No other loop inside
  the standard library is reported. Each is listed at the line of its function's name, unless it's what
  a `range` goes over.
- A loop is listed and judged even if it never runs, as in the operand of `unsafe.Sizeof`.
- A source that's a link to a file outside the package's folder is refused.
- A function is refused if it nests over 250 levels deep in the translated tree, which is about 80 nested
  `if` statements.
- If GOROOT has no standard library, Go's usual folders are tried.

How loops are judged:
- A file's version of Go is the one that its `//go:build` line needs, or else the one in a go.mod in
  the package's folder, or else 1.21. Before 1.22, a loop is unknown if it takes its variable's
  address or captures it, and also stores any reference.
- `p.x += p.speed`, done once to each entry's own float, isn't a floating-point total. A float that
  several entries add to is.
- `p.x += speed[k]`, in a loop over `k, p`, isn't a floating-point total, so it can be accepted. Nor is a
  total recognized inside a call that the checker doesn't follow.
- A sorted list of floats is flagged, since 0 and -0 tie but print and divide differently. For the
  same reason, `if x < best { best = x }` on floats is flagged, and `best = min(best, x)` isn't, though
  the bits of a NaN that it keeps can differ.
- A loop that depends on order is listed so, even if it also has an unknown effect, a doubt about shared
  memory or a sort that isn't understood.
- A variable that's declared outside the loop counts as seen afterwards, even if nothing reads it.
- Calls to the package's own functions are followed. These are unknown: calls through a function
  value or an interface, functions that call each other in a cycle, `go`, `defer`, `goto`, `panic`,
  channels, printing other than logging, and any library function that src/library.stet doesn't list.
- Two maps, slices or pointers of one type may be the same, unless they're seen to be made
  separately. A loop that's harmless only if they differ is unknown.
- A type parameter may stand for any type, but a generic struct, map or slice is still one. A field
  or an element whose type is a type parameter may share memory with a generic struct only if the package
  takes an address there, or if the element's slice isn't seen to be made by the package. So beside
  `s.total += n`, reading `s.order[0]` is still flagged if `s.order` was passed in.
- To a loop in a function literal, a named result of the function around it has been handed out already,
  however that function ends.
- An embedded field is handed to any method that it promotes, if an interface or the library may call
  that method. Which those are is told as it is for an acceptance.
- A generator is the iteration's own only if it's made there in one expression, such as
  `rand.New(rand.NewSource(seed))`, from `NewSource`, `NewPCG` or `NewChaCha8`. One that's built on
  the package's own Source counts as shared. So does every generator of a type that the package
  copies (`*r = *other`, `new(*other)`) or uses as a type argument, and every generator in a package
  that imports `unsafe`. `Shuffle` and `Read` are flagged on any generator.
- What a generic function that the loop calls works out for itself, such as `N(best)` or `[]N{}`,
  is taken to differ from call to call.
- A winner may be compared through a pointer, as in `p.runs > star.runs`, only if that can't point
  to memory that an iteration made.
- A loop may end early only if it changes nothing but the log, and ends the same way for every entry.
- A winner's ties are settled by comparing the key, if that's a whole number or a string. Mark "none yet"
  with a flag, since a test such as `who == ""` is flagged. A flag beside a float that's compared by `<`
  is flagged for NaN.
- `len(xs)` is a use of a list. Appending more isn't, and nor is sorting another list. An unknown
  call is, unless the list is a local that no function literal or pointer can reach.
- `xs[i] = k; i++` collects, as append does.
- A list that's only known by a parameter, or that each entry has to itself, may share its array
  with another, so appending to it is unknown.
- A sort is full if its comparison covers the whole item, which has to be a whole number, a string or a
  struct of those. A field that holds each entry's key is enough, if the row is written as a literal in
  the `append`, and a statement before the loop, in the same block, declares or empties the list. A float
  column has to go through `cmp.Compare`.
- A comparison isn't understood if it goes by `a - b`, if it calls a generic function twice and ranks
  by what that works out (`N(a.runs)`), or if it has over 100,000 terms once it's all written out.

Logging:
- A call that only reads and logs, or a plain `if` around such calls, may stand among a winner's
  assignments, between `found = true` and `break`, or between `xs[i] = k` and `i++`. Any other statement
  there gets the loop flagged, even if it only logs.
- In a loop that logs and is flagged anyway, carriers are named as if a log line were a statement like any
  other. So a winner with a log line among its assignments is blamed too, and so is a list with one before
  its sort, unless the list is a local that nothing else can reach.
- A key that only goes to the log doesn't count as used, in a loop that changes what its entries point
  to. It may get there by local variables, by an `if` or a `switch` that does nothing else, and by the
  parameters of functions that aren't recursive. `_ = k` is a use, and so is `&k`.
- Before a sort, a log line whose effect is unknown counts as any unknown call.
- Logging a value reads all that it holds in slices and maps, and what it points to. As in fmt, a
  pointer inside it isn't followed. Such a read is reported only if nothing else flags the loop.
- Whatever the verb, logging a value counts as calling every `String`, `Error`, `GoString` and `Format`
  method of it and of what it holds. The package's own may only read and log. The library's are unknown,
  apart from package time's.
- A helper's `any` or `...any` parameter is judged by what each call passes, if the helper does nothing
  with it but log it or hand it to another such helper.
- The log may be sent to an `*os.File`, to `io.Discard`, or to an `io.MultiWriter` of those that's
  written in the call. Any other `SetOutput` that may be the standard logger's, and any
  `slog.SetDefault`, makes all of the package's logging unknown.
- `log.Print` is logging only where it's called by name. As a function value it's unknown.
- A sort's comparison that has a log statement isn't understood.
- Logging a map or a slice counts as handing it on, so it may then be the same as another of its type.

What's named as carrying the difference out:
- All that a difference can reach within the loop, which may be more than really differs. If the
  loop changes its own map, that's everything that it writes. A difference isn't always followed out of
  a `Shuffle`.
- A generator, a zero's sign, and a total that's read midway but ends up the same are named only if
  nothing else is.
- Where one call makes the same change to more than 20 places of one type, only 20 are named. Where it
  reads one field by more than 20 names, a read by a later one may only count as a doubt.
- What differs only if two names are the same memory isn't a carrier. It's listed under the loop,
  as something that may depend on the order too.

Accepting a loop:
- The place is spelled just as the report has it, so `game/field.go:10` isn't `field.go:10`.
- A line of LIST is `FINGERPRINT FUNCTION: REASON`. Its reason may be edited by hand. If two lines
  accept one loop, the last gives the reason, and accepting the loop again leaves just one.
- LIST is UTF-8, and may have CR LF and a byte-order mark. It's saved with neither. Blank lines stay,
  and a new acceptance goes at the end. LIST's folder isn't created.
- Unicode's spaces count as blank in a reason, and its line breaks as line breaks.
- Accepting a loop that has changed adds a line. The old one stays, with its warning, until it's deleted.

How long an acceptance holds:
- A group such as `var ( … )` is one declaration. Spare parentheses count as layout.
- A declaration has changed if a name in it now comes from another import, as when `rand` goes from
  math/rand to math/rand/v2.
- A change to a type, a constant or a variable that's declared elsewhere is noticed only if it changes
  the loop's entry, or which functions are reached.
- Two identical declarations, such as two `func init()`, each need an acceptance, and are told apart by
  their order in the report. If the first is deleted, the second takes its place.
- A call through an interface or a type parameter reaches each method with that name and signature.
- The standard library reaches the exported methods of what it's given, and of all that's inside that.
  go/checked/given.go narrows that for fmt, sort and some others. A call into a package that it doesn't
  list reaches every exported method. A function value that takes `any` counts as the library's.
- A move or a new layout lapses an acceptance in the rare cases where it changes the loop's entry. Types
  of one name are told apart by their order, and what's on the loop's own line may count as coming
  before it.
