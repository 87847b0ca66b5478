// The file that --reviewed names. Each line is blank, or is `FINGERPRINT FUNCTION: REASON`.
import ./fingerprints { is_fingerprint }

// Which loop was accepted. The function is there for a reader, so it has to be true too.
pub data LoopKey { fingerprint: Text, function: Text }

pub data Acceptance { key: LoopKey, reason: Text }

pub data BadLine { number: Int }

pub fn is_reason(text: Str) -> Bool {
  not text.is_blank()
    and not text.chars.any(c => c is '\n'..='\r' | '\u{85}' | '\u{2028}' | '\u{2029}')
}

// Returns none for each blank line.
pub fn parse(contents: [u8]) -> List<Acceptance?> {
  var lines = List<Acceptance?>()
  for at, bytes in (contents.strip_prefix("\u{feff}") else contents).lines() {
    bad = BadLine { number: at + 1 }
    line = bytes.utf8() else fail bad
    lines.push(if line.is_blank() { none } else { parse_line(line) else fail bad })
  }

  lines
}

fn parse_line(line: Str) -> Acceptance? {
  (head, some(reason)) = line.cut_text(": ") else return none
  (fingerprint, some(function)) = head.cut(' ') else return none
  if not is_fingerprint(fingerprint) or function.is_empty() or function.has(' ') { return none }
  if not is_reason(reason) { return none }
  Acceptance { key: LoopKey { fingerprint, function }, reason }
}

pub fn format(lines: [Acceptance?]) -> Text {
  var text = ""
  for line in lines {
    if line is some(Acceptance { key, reason }) {
      text.add("{key.fingerprint} {key.function}: {reason}")
    }

    text.add("\n")
  }

  text
}

// It takes the place of any for the same loop, and otherwise goes at the end.
pub fn with_acceptance(lines: [Acceptance?], added: Acceptance) -> List<Acceptance?> {
  claim every acceptance: Acceptance {
    result.has(acceptance)
      == if acceptance.key == added.key { acceptance == added } else { lines.has(acceptance) }
  }

  at = lines.find_where(line => line?.key == added.key) else lines.size
  lines[..at] + [added] + lines[at..].filter(line => line?.key != added.key)
}
