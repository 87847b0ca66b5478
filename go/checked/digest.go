package checked

import (
	"crypto/sha256"
	"encoding/hex"
	"go/ast"
	"go/token"
	"go/types"
	"reflect"
	"strconv"
)

// digest is the same for two declarations just when they differ only in comments and layout.
// Users commit what's made from it, so a change to the spelling withdraws all of their acceptances.
func (p *Package) digest(declaration ast.Decl) string {
	sum := sha256.Sum256(p.spell(nil, reflect.ValueOf(declaration)))
	return hex.EncodeToString(sum[:])
}

// spell appends a part of a syntax tree. It goes by reflection so that no kind of node is missed.
func (p *Package) spell(out []byte, part reflect.Value) []byte {
	switch node := part.Interface().(type) {
	case *ast.ParenExpr:
		return p.spell(out, reflect.ValueOf(node.X))
	case *ast.EmptyStmt:
		return out
	case *ast.Ident:
		return strconv.AppendQuote(out, p.importBehind(node)+" "+node.Name)
	case token.Token:
		return strconv.AppendQuote(out, node.String())
	case string:
		return strconv.AppendQuote(out, node)
	case ast.ChanDir:
		return strconv.AppendInt(out, int64(node), 10)
	}
	switch part.Kind() {
	case reflect.Interface, reflect.Pointer:
		return p.spell(out, part.Elem())
	case reflect.Slice:
		for i := range part.Len() {
			out = p.spell(out, part.Index(i))
		}
	case reflect.Struct:
		return p.spellFields(out, part)
	}
	return out // A flag or a position, which only says that its field is set.
}

// spellFields leaves out the fields that are empty, as any that a later Go adds will be.
func (p *Package) spellFields(out []byte, node reflect.Value) []byte {
	out = append(out, "("+node.Type().Name()...)
	for i := range node.NumField() {
		field, name := node.Field(i), node.Type().Field(i).Name
		if field.IsZero() || isLayout(field.Type(), name) {
			continue
		}
		start := len(out)
		out = append(out, " "+name+":"...)
		end := len(out)
		if out = p.spell(out, field); field.Kind() == reflect.Slice && len(out) == end {
			out = out[:start]
		}
	}
	return append(out, ')')
}

// Only a position tells `f(xs...)` from `f(xs)`, and `type A = B` from `type A B`.
func isLayout(field reflect.Type, name string) bool {
	return field == reflect.TypeFor[*ast.CommentGroup]() ||
		field == reflect.TypeFor[token.Pos]() && name != "Ellipsis" && name != "Assign"
}

// importBehind gives the path of the import that brings a name into its file, if one does.
func (p *Package) importBehind(name *ast.Ident) string {
	object := p.Info.Uses[name]
	if imported, ok := object.(*types.PkgName); ok {
		return imported.Imported().Path()
	}
	if object != nil && object.Pkg() != nil && object.Pkg() != p.Types && object.Pkg().Scope().Lookup(name.Name) == object {
		return object.Pkg().Path()
	}
	return ""
}
