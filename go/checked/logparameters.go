package checked

import (
	"go/ast"
	"go/token"
	"go/types"
	"slices"
)

// LogParameters finds the interface parameters that are only ever handed to the log, whole, as args
// is in `func debugf(format string, args ...any) { log.Printf(format, args...) }`. Such a parameter's
// type doesn't tell which methods the log may run, so each call's argument is translated as logged.
//
// `only_logs_parameter` in flows.stet asks something else: whether a parameter's value can affect
// anything but the log. That's for a loop's key, and lets a parameter of any type be computed with,
// as in `log.Print("moving " + k)`.
type LogParameters struct {
	takers     map[*types.Var][]*types.Var // For each use, the parameter that it's passed as, or nil.
	isPassedOn map[*types.Var]bool
}

func (p *Package) LogParameters() *LogParameters {
	l := &LogParameters{map[*types.Var][]*types.Var{}, map[*types.Var]bool{}}
	for _, file := range p.Files {
		for _, declaration := range file.Decls {
			if d, ok := declaration.(*ast.FuncDecl); ok && d.Body != nil {
				l.scan(p, d)
			}
		}
	}
	return l
}

func (l *LogParameters) scan(p *Package, d *ast.FuncDecl) {
	parameters := slices.Collect(p.Info.Defs[d.Name].(*types.Func).Signature().Params().Variables())
	if parameters = slices.DeleteFunc(parameters, hasKnownType); len(parameters) == 0 {
		return
	}
	passedAs := map[ast.Expr]*types.Var{}
	var literalEnd token.Pos // A function literal may never be called.
	for node := range ast.Preorder(d.Body) {
		switch node := node.(type) {
		case *ast.FuncLit:
			literalEnd = max(literalEnd, node.End())
		case *ast.CallExpr:
			name, selector := CalleeName(node.Fun)
			callee, ok := p.Info.Uses[name].(*types.Func)
			selection := p.Info.Selections[selector]
			if !ok || node.Pos() < literalEnd || selection != nil && selection.Kind() == types.MethodExpr {
				continue
			}
			for i, argument := range node.Args {
				passedAs[argument] = parameterAt(callee, i)
				if p.IsLogging(callee) {
					l.isPassedOn[parameterAt(callee, i)] = true
				}
			}
		case *ast.Ident:
			if used, ok := p.Info.Uses[node].(*types.Var); ok && slices.Contains(parameters, used) {
				l.takers[used] = append(l.takers[used], passedAs[node])
			}
		}
	}
}

// A type parameter counts as known here, since it may stand for a type that its argument doesn't have.
func hasKnownType(parameter *types.Var) bool {
	of := parameter.Type()
	if list, ok := of.(*types.Slice); ok {
		of = list.Elem()
	}
	_, isGeneric := types.Unalias(of).(*types.TypeParam)
	return isGeneric || !types.IsInterface(of)
}

func parameterAt(function *types.Func, argument int) *types.Var {
	parameters := function.Origin().Signature().Params()
	return parameters.At(min(argument, parameters.Len()-1))
}

// IsPassedOn reports whether the parameter is handed to the log, and nothing else is done with it.
func (l *LogParameters) IsPassedOn(parameter *types.Var) bool {
	if _, ok := l.isPassedOn[parameter]; !ok && l.takers[parameter] != nil {
		l.isPassedOn[parameter] = false // This ends a cycle.
		l.isPassedOn[parameter] = !slices.ContainsFunc(l.takers[parameter], func(taker *types.Var) bool { return !l.IsPassedOn(taker) })
	}
	return l.isPassedOn[parameter]
}

// Logs reports whether the function logs its argument at this position, or for several results any
// one of them.
func (l *LogParameters) Logs(function *types.Func, position int, argument types.Type) bool {
	if results, ok := argument.(*types.Tuple); ok {
		for i := range results.Len() {
			if l.IsPassedOn(parameterAt(function, i)) {
				return true
			}
		}
	}
	return l.IsPassedOn(parameterAt(function, position))
}
