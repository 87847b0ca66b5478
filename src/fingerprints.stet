// Sums up all that a person accepts with a loop, so that a change to any of it shows. Users commit
// fingerprints, so a change to how they're made withdraws all of their acceptances.
import codec
import sha256 { Sha256 }
import ./findings { verdict }
import ./loops { Loop, Site }
import ./report
import ./syntax { Piece, PieceId }

const fingerprint_bytes = 16

pub fn is_fingerprint(text: Str) -> Bool {
  text.size == 2 * fingerprint_bytes and text.bytes.all(c => c is '0'..='9' | 'a'..='f')
}

// Returns one for each loop, and no two are the same. A harmless loop needs none.
pub fn fingerprints(loops: [Loop], outline: [Piece]) -> List<Text?> {
  claim result.size == loops.size

  var digests = Map<PieceId, Text>(), seen = Map<Text, Int>(), prints = List<Text?>()
  for found in loops {
    if verdict(found.findings) == :harmless {
      prints.push(none)
      continue
    }

    Site { declaration, statement } = found.site
    code = digests.get_or_insert_by(declaration, () => code_digest(outline, declaration))
    accepted = "{code} {statement} {report.wording(found)}"

    // One statement can have the same loop twice, and a package the same `func init()`.
    edit twins = seen.get_or_insert(accepted, 0)
    twins += 1
    prints.push(codec.hex(sha256.sha256("{twins} {accepted}")[..fingerprint_bytes]))
  }

  prints
}

// Covers the declaration and all that it can run, wherever they're written.
fn code_digest(outline: [Piece], declaration: PieceId) -> Text {
  var hash = Sha256.new()
  hash.add(outline[declaration].digest)
  for digest in reached(outline, declaration).map(id => outline[id].digest[..]).sorted() {
    hash.add(digest)
  }

  codec.hex(hash.digest())
}

spec fn has_links(found: [PieceId], outline: [Piece], id: PieceId) -> Bool {
  outline.get(id) is some(piece) and every link in piece.links { found.has(link) }
}

fn reached(outline: [Piece], start: PieceId) -> List<PieceId> {
  // Nothing that can be run is left out, however many links away it is.
  claim result.has(start) and every id in result { has_links(result, outline, id) }

  var found: List<PieceId> = [start], seen = Set.of([start]), at = 0
  while at < found.size {
    invariant found.has(start) and every id in seen { found.has(id) }

    links = outline[found[at]].links
    for done, link in links {
      invariant every id in links[..done] { found.has(id) }

      if seen.add(link) { found.push(link) }
    }

    at += 1
  }

  found
}
