package checked

// A Piece is a top-level declaration, with links to the pieces that it can run. One with no digest
// is a junction.
type Piece struct {
	Digest string
	Links  []int
}

// Outline gives what acceptances are made from: the graph's nodes, with each declaration's digest.
func (p *Package) Outline() (pieces []Piece) {
	for _, links := range p.graph().links {
		pieces = append(pieces, Piece{Links: links})
	}
	for id, declaration := range p.declarations() {
		pieces[id].Digest = p.digest(declaration)
	}
	return pieces
}
