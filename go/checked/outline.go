package checked

import (
	"go/ast"
	"go/types"
)

// A Piece is a top-level declaration, with links to the pieces that it can run.
type Piece struct {
	Digest string
	Links  []int
}

type outliner struct {
	*Package
	pieces    []Piece
	functions map[*types.Func]int
}

// Outline lists the declarations, in the order of their files.
func (p *Package) Outline() []Piece {
	o := outliner{Package: p, functions: map[*types.Func]int{}}
	var declarations []ast.Decl
	for _, file := range p.Files {
		declarations = append(declarations, file.Decls...)
	}
	for id, declaration := range declarations {
		o.pieces = append(o.pieces, Piece{Digest: p.digest(declaration)})
		if d, ok := declaration.(*ast.FuncDecl); ok {
			o.functions[p.Info.Defs[d.Name].(*types.Func)] = id
		}
	}
	for id, declaration := range declarations {
		o.pieces[id].Links = o.links(declaration)
	}
	return o.pieces
}

func (o *outliner) links(declaration ast.Decl) (links []int) {
	for node := range ast.Preorder(declaration) {
		name, _ := node.(*ast.Ident)
		if function, ok := o.Info.Uses[name].(*types.Func); ok {
			if id, ok := o.functions[function.Origin()]; ok {
				links = append(links, id)
			}
		}
	}
	return links
}
