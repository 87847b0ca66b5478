// A type-checked Go package, as go/parser and go/types see it. syntax.go only translates: what
// the code means for a loop's order is decided in Stet.
import grants

pub data Source { name: Text, contents: List<u8> }

// The sources don't parse, don't type-check or aren't self-contained.
pub data Rejected { message: Text }

pub port Go {
  read(sources: [Source], goroot: grants.Readable) readonly -> Package fails Rejected
}

pub data Package {
  skipped: List<Text>,  // The files that build constraints leave out.
}
