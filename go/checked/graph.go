package checked

import (
	"go/ast"
	"go/types"
	"slices"
)

// A graph tells what each declaration can run. It answers two questions: which code an acceptance
// covers (outline.go), and which methods may be called without being named (promotions.go). reach.go
// and given.go find its links.
type graph struct {
	*Package

	// What each node can run directly. The declarations come first, in the order of their files. The
	// rest are junctions, which only hold links that many declarations may share.
	links [][]int
	// The methods that an interface or the library may call. They include the library's own, which
	// have no node.
	dispatched map[*types.Func]bool

	functions map[*types.Func]int
	methods   map[string][]*types.Func // By name. They include the library's.
	concrete  []types.Type
	junctions map[any]int
}

func (p *Package) declarations() (all []ast.Decl) {
	for _, file := range p.Files {
		all = append(all, file.Decls...)
	}
	return all
}

func (p *Package) graph() *graph {
	g := &graph{
		Package:    p,
		functions:  map[*types.Func]int{},
		methods:    map[string][]*types.Func{},
		junctions:  map[any]int{},
		dispatched: map[*types.Func]bool{},
	}
	g.concrete = p.concreteTypes()
	for _, method := range p.importedMethods() {
		g.addMethod(method)
	}
	declarations := p.declarations()
	g.links = make([][]int, len(declarations))
	for id, declaration := range declarations {
		if d, ok := declaration.(*ast.FuncDecl); ok {
			function := p.Info.Defs[d.Name].(*types.Func)
			g.functions[function] = id
			if d.Recv != nil {
				g.addMethod(function)
			}
		}
	}
	for id, declaration := range declarations {
		g.link(id, g.reachedFrom(declaration))
	}
	return g
}

// mayDispatch reports whether an interface or the library may call the method.
func (g *graph) mayDispatch(method *types.Func) bool { return g.dispatched[method.Origin()] }

func (g *graph) addMethod(method *types.Func) {
	g.methods[method.Id()] = append(g.methods[method.Id()], method)
}

// junction gives the node for a key, and asks for its links only the first time.
func (g *graph) junction(key any, links func() []int) int {
	id, ok := g.junctions[key]
	if !ok {
		id = len(g.links)
		g.junctions[key] = id
		g.links = append(g.links, nil)
		g.link(id, links())
	}
	return id
}

func (g *graph) link(from int, to []int) {
	slices.Sort(to)
	g.links[from] = slices.Compact(to)
}
