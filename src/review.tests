import ./loops
import ./memory { Memory }
import ./samples

// Says which loops are accepted by a list that has a line for each, as a forger might write it.
fn accepted_in(declarations: Str) -> List<Bool> {
  checked = loops.check(Memory.new(samples.read(declarations)))
  prints: List<Text?> = List.filled_by(checked.size, at => "{at}")
  list = List.filled_by(checked.size, at => {
    Acceptance {
      key: LoopKey { fingerprint: "{at}", function: checked[at].function },
      reason: "Mine",
    }
  })

  entries = review(checked, prints, list)
  expect unused(list, entries).size == entries.count(entry => entry.acceptance is none)
  entries.map(entry => entry.acceptance is not none)
}

fn is_accepted(body: Str) -> Bool {
  accepted_in(
    `
      type Player struct { x float64 }
      var (sum float64; z complex128; n int; say func(); speed map[int]float64)
      func add(x float64) { sum += x }
      func f(m map[int]*Player) { for k, p := range m { _, _ = k, p; BODY } }
      `.replace("BODY", body)
  ) == [true]
}

test "whatever the list says, a floating-point total isn't accepted" {
  total = each("sum += p.x", "sum = sum/2 + p.x", "add(p.x)", "z *= 2i", "speed[0] -= p.x")
  shape = each(
    "TOTAL",
    "say(); TOTAL",
    "sum = 1; z = 1; speed[0] = p.x; TOTAL",
    "sum = p.x; TOTAL",
    "if k > 0 \{ TOTAL; break }",
    "for range 3 \{ TOTAL }",
  )
  expect not is_accepted(shape.replace("TOTAL", total))
}

test "nor is a harmless loop, but any other is" {
  expect not is_accepted("n += k")
  expect is_accepted(each("say()", "n = k", "sum = p.x", "p.x += speed[k]", "speed[k] += 1; say()"))
}
