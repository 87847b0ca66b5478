package checked

import (
	"go/ast"
	"go/types"
)

// reachedFrom lists what a declaration names, or can reach through an interface.
func (g *graph) reachedFrom(declaration ast.Decl) (links []int) {
	calls := map[*ast.Ident]*ast.CallExpr{}
	for node := range ast.Preorder(declaration) {
		switch node := node.(type) {
		case *ast.CallExpr:
			name, _ := CalleeName(node.Fun)
			calls[name] = node
			links = append(links, g.passedToUnknown(node, g.Info.Uses[name])...)
		case *ast.Ident:
			if function, ok := g.Info.Uses[node].(*types.Func); ok {
				links = append(links, g.named(function, calls[node])...)
			}
		}
	}
	return links
}

// named lists what a function's name leads to. There's no call if it's only used as a value.
func (g *graph) named(function *types.Func, call *ast.CallExpr) (links []int) {
	if id, ok := g.functions[function.Origin()]; ok {
		return []int{id}
	}
	if isAbstract(function) {
		return []int{g.implementations(function)}
	}
	habit, isListed := habits[function.Pkg().Path()]
	if !isListed {
		return []int{g.given(anything, everyExported)}
	}
	if habit.calls == "" {
		return nil
	}
	if habit.goesFurther {
		return []int{g.given(anything, habit.calls)}
	}
	if receiver := function.Signature().Recv(); receiver != nil {
		links = append(links, g.given(receiver.Type(), habit.calls))
	}
	if call == nil {
		return append(links, g.given(function.Signature().Params(), habit.calls))
	}
	for _, argument := range call.Args {
		links = append(links, g.given(g.Info.TypeOf(argument), habit.calls))
	}
	return links
}

// passedToUnknown lists what's reached by way of the interfaces that a call passes on, if what it
// calls has no body to follow. It could be fmt.Println.
func (g *graph) passedToUnknown(call *ast.CallExpr, callee types.Object) (links []int) {
	if _, ok := callee.(*types.Builtin); ok {
		if callee.Name() == "panic" {
			return []int{g.given(g.Info.TypeOf(call.Args[0]), printing)}
		}
		return nil
	}
	if function, ok := callee.(*types.Func); ok && !isAbstract(function) || g.Info.Types[call.Fun].IsType() {
		return nil
	}
	signature, ok := Core(g.Info.TypeOf(call.Fun)).(*types.Signature)
	if !ok {
		return []int{g.given(anything, everyExported)}
	}
	// The arguments after a parameter's own are counted too, to allow for `...any` and `f(g())`.
	for i := range signature.Params().Len() {
		parameter := signature.Params().At(i).Type()
		if list, ok := parameter.(*types.Slice); ok {
			parameter = list.Elem()
		}
		links = append(links, g.passedAs(parameter, call.Args[max(0, min(i, len(call.Args)-1)):])...)
	}
	return links
}

func (g *graph) passedAs(parameter types.Type, arguments []ast.Expr) (links []int) {
	wanted, ok := parameter.Underlying().(*types.Interface)
	if _, isGeneric := parameter.(*types.TypeParam); !ok || isGeneric {
		return nil
	}
	for method := range wanted.Methods() {
		links = append(links, g.implementations(method))
	}
	// No function of the library's has one of the package's own interfaces as a parameter.
	if named, ok := types.Unalias(parameter).(*types.Named); !ok || named.Obj().Pkg() != g.Types {
		for _, argument := range arguments {
			links = append(links, g.given(g.Info.TypeOf(argument), everyExported))
		}
	}
	return links
}

// implementations doesn't ask for the interface's other methods, which embedding may supply.
func (g *graph) implementations(abstract *types.Func) int {
	return g.junction(abstract, func() (links []int) {
		for _, method := range g.methods[abstract.Id()] {
			if !mayBeIdentical(method.Type(), abstract.Type()) {
				continue
			}
			g.dispatched[method] = true
			if id, ok := g.functions[method]; ok {
				links = append(links, id)
			} else {
				// A *rand.Rand may be behind the interface, and the package's Source behind that.
				links = append(links, g.given(method.Signature().Recv().Type(), ""))
			}
		}
		return links
	})
}

func mayBeIdentical(a, b types.Type) bool {
	return types.Identical(a, b) || IsGeneric(a) || IsGeneric(b)
}
