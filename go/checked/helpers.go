package checked

import (
	"go/ast"
	"go/token"
	"go/types"
	"slices"
)

// Helpers finds the interface parameters that are only logged, as args is in
// `func debugf(format string, args ...any) { log.Printf(format, args...) }`.
type Helpers struct {
	takers   map[*types.Var][]*types.Var // For each use, the parameter that it's passed as, or nil.
	isLogged map[*types.Var]bool
}

func (p *Package) Helpers() *Helpers {
	h := &Helpers{map[*types.Var][]*types.Var{}, map[*types.Var]bool{}}
	for _, file := range p.Files {
		for _, declaration := range file.Decls {
			if d, ok := declaration.(*ast.FuncDecl); ok && d.Body != nil {
				h.scan(p, d)
			}
		}
	}
	return h
}

func (h *Helpers) scan(p *Package, d *ast.FuncDecl) {
	parameters := slices.Collect(p.Info.Defs[d.Name].(*types.Func).Signature().Params().Variables())
	if parameters = slices.DeleteFunc(parameters, hasKnownType); len(parameters) == 0 {
		return
	}
	passedAs := map[ast.Expr]*types.Var{}
	var literalEnd token.Pos // A function literal may never be called.
	for node := range ast.Preorder(d.Body) {
		switch node := node.(type) {
		case *ast.FuncLit:
			literalEnd = max(literalEnd, node.End())
		case *ast.CallExpr:
			name, selector := CalleeName(node.Fun)
			callee, ok := p.Info.Uses[name].(*types.Func)
			selection := p.Info.Selections[selector]
			if !ok || node.Pos() < literalEnd || selection != nil && selection.Kind() == types.MethodExpr {
				continue
			}
			for i, argument := range node.Args {
				passedAs[argument] = parameterAt(callee, i)
				if p.IsLogging(callee) {
					h.isLogged[parameterAt(callee, i)] = true
				}
			}
		case *ast.Ident:
			if used, ok := p.Info.Uses[node].(*types.Var); ok && slices.Contains(parameters, used) {
				h.takers[used] = append(h.takers[used], passedAs[node])
			}
		}
	}
}

// A type parameter counts as known here, since it may stand for a type that its argument doesn't have.
func hasKnownType(parameter *types.Var) bool {
	of := parameter.Type()
	if list, ok := of.(*types.Slice); ok {
		of = list.Elem()
	}
	_, isGeneric := types.Unalias(of).(*types.TypeParam)
	return isGeneric || !types.IsInterface(of)
}

func parameterAt(function *types.Func, argument int) *types.Var {
	parameters := function.Origin().Signature().Params()
	return parameters.At(min(argument, parameters.Len()-1))
}

// IsLogged reports whether the parameter is logged, and nothing else is done with it.
func (h *Helpers) IsLogged(parameter *types.Var) bool {
	if _, ok := h.isLogged[parameter]; !ok && h.takers[parameter] != nil {
		h.isLogged[parameter] = false // This ends a cycle.
		h.isLogged[parameter] = !slices.ContainsFunc(h.takers[parameter], func(taker *types.Var) bool { return !h.IsLogged(taker) })
	}
	return h.isLogged[parameter]
}

// Logs reports whether the function logs its argument at this position, or for several results any
// one of them.
func (h *Helpers) Logs(function *types.Func, position int, argument types.Type) bool {
	if results, ok := argument.(*types.Tuple); ok {
		for i := range results.Len() {
			if h.IsLogged(parameterAt(function, i)) {
				return true
			}
		}
	}
	return h.IsLogged(parameterAt(function, position))
}
