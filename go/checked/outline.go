package checked

import (
	"go/ast"
	"go/types"
	"slices"
)

// A Piece is a top-level declaration, with links to the pieces that it can run. One with no digest
// is a junction, which only holds links that many declarations may share.
type Piece struct {
	Digest string
	Links  []int
}

type outliner struct {
	*Package
	pieces     []Piece
	functions  map[*types.Func]int
	methods    map[string][]*types.Func // By name. They include the library's.
	concrete   []types.Type
	junctions  map[any]int
	dispatched map[*types.Func]bool // The methods that an interface or the library may call.
}

// Outline lists the declarations, in the order of their files, and then the junctions.
func (p *Package) Outline() []Piece {
	pieces := p.linked().pieces
	for id, declaration := range p.declarations() {
		pieces[id].Digest = p.digest(declaration)
	}
	return pieces
}

func (p *Package) declarations() (all []ast.Decl) {
	for _, file := range p.Files {
		all = append(all, file.Decls...)
	}
	return all
}

// linked works out the pieces' links, and leaves out their digests.
func (p *Package) linked() *outliner {
	o := &outliner{
		Package:    p,
		functions:  map[*types.Func]int{},
		methods:    map[string][]*types.Func{},
		junctions:  map[any]int{},
		dispatched: map[*types.Func]bool{},
	}
	o.concrete = p.concreteTypes()
	for _, method := range p.importedMethods() {
		o.addMethod(method)
	}
	declarations := p.declarations()
	o.pieces = make([]Piece, len(declarations))
	for id, declaration := range declarations {
		if d, ok := declaration.(*ast.FuncDecl); ok {
			function := p.Info.Defs[d.Name].(*types.Func)
			o.functions[function] = id
			if d.Recv != nil {
				o.addMethod(function)
			}
		}
	}
	for id, declaration := range declarations {
		o.link(id, o.reachedFrom(declaration))
	}
	return o
}

func (o *outliner) addMethod(method *types.Func) {
	o.methods[method.Id()] = append(o.methods[method.Id()], method)
}

// junction gives the piece for a key, and asks for its links only the first time.
func (o *outliner) junction(key any, links func() []int) int {
	id, ok := o.junctions[key]
	if !ok {
		id = len(o.pieces)
		o.junctions[key] = id
		o.pieces = append(o.pieces, Piece{})
		o.link(id, links())
	}
	return id
}

func (o *outliner) link(from int, to []int) {
	slices.Sort(to)
	o.pieces[from].Links = slices.Compact(to)
}
