package checked

import (
	"go/ast"
	"go/token"
	"go/types"
)

// Position ignores //line comments, so that lines rise through a file.
func (p *Package) Position(at ast.Node) token.Position {
	return p.Positions.PositionFor(at.Pos(), false)
}

// TypeOf gives the type of v in `v, ok := m[k]`.
func (p *Package) TypeOf(e ast.Expr) types.Type {
	of := p.Info.TypeOf(e)
	if tuple, ok := of.(*types.Tuple); ok && tuple.Len() > 0 {
		return tuple.At(0).Type()
	}
	if of == nil {
		return types.Typ[types.Invalid]
	}
	return types.Default(of)
}

// ReturnsGivenType is true of slices.Clone[A](xs), whose arguments don't tell its result's type.
func ReturnsGivenType(e *ast.CallExpr, callee *types.Func) bool {
	switch ast.Unparen(e.Fun).(type) {
	case *ast.IndexExpr, *ast.IndexListExpr:
		if results := callee.Origin().Signature().Results(); results.Len() == 1 {
			_, isParameter := results.At(0).Type().(*types.TypeParam)
			return isParameter
		}
	}
	return false
}

// HasOnlyBasicResults is true of any type that isn't several results.
func HasOnlyBasicResults(of types.Type) bool {
	results, _ := of.(*types.Tuple)
	for result := range results.Variables() {
		if _, ok := result.Type().Underlying().(*types.Basic); !ok {
			return false
		}
	}
	return true
}

// FoldedOperands lists the operands, such as x in unsafe.Sizeof(x), that Go folds into a constant
// though a loop may be written in them.
func (p *Package) FoldedOperands(declaration ast.Decl) (operands []ast.Expr) {
	for node := range ast.Preorder(declaration) {
		if call, ok := node.(*ast.CallExpr); ok && p.Info.Types[call].Value != nil {
			if operand := call.Args[0]; p.Info.Types[operand].Value == nil && p.mentionsFunction(operand) {
				operands = append(operands, operand)
			}
		}
	}
	return operands
}

func (p *Package) mentionsFunction(e ast.Expr) bool {
	for node := range ast.Preorder(e) {
		name, _ := node.(*ast.Ident)
		_, isNamed := p.Info.Uses[name].(*types.Func)
		if _, isLiteral := node.(*ast.FuncLit); isLiteral || isNamed {
			return true
		}
	}
	return false
}

// MayFallThrough counts a fallthrough in an inner switch too.
func MayFallThrough(s *ast.SwitchStmt) bool {
	for node := range ast.Preorder(s.Body) {
		if jump, ok := node.(*ast.BranchStmt); ok && jump.Tok == token.FALLTHROUGH {
			return true
		}
	}
	return false
}
