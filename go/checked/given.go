package checked

import (
	"go/ast"
	"go/types"
	"slices"
	"strings"
)

// A habit says which methods a package of the standard library may call, of the values it's given.
type habit struct {
	calls       string // Their names, with spaces between, or everyExported.
	goesFurther bool   // It calls those of values that it was given earlier, or that a method returns.
}

const (
	everyExported = "*"
	printing      = "Error Format GoString String Write"
)

// A package that isn't listed may call any exported method of any value.
var habits = map[string]habit{
	"cmp": {}, "container/list": {}, "iter": {}, "maps": {}, "math": {}, "math/bits": {},
	"slices": {}, "sync/atomic": {}, "time": {}, "unicode": {}, "unicode/utf8": {},

	"container/heap": {calls: "Len Less Pop Push Swap"},
	"errors":         {calls: "As Is Unwrap", goesFurther: true},
	"fmt":            {calls: printing + " Read ReadRune Scan UnreadRune"},
	"log":            {calls: printing, goesFurther: true},
	"math/rand":      {calls: "Int63 Seed Uint64"},
	"math/rand/v2":   {calls: "Uint64"},
	"sort":           {calls: "Len Less Swap"},
	"strconv":        {calls: "Error"},
	"strings":        {calls: "Write WriteString"},
	"sync":           {calls: "Lock Unlock"},

	"bufio":           {calls: everyExported},
	"bytes":           {calls: everyExported},
	"encoding/binary": {calls: everyExported},
	"encoding/json":   {calls: everyExported},
	"io":              {calls: everyExported},
	"os":              {calls: everyExported},
}

var anything = types.NewInterfaceType(nil, nil).Complete()

// given links to the methods that are called by these names, of a value and of all that it holds.
// With no names, it only links to what the library's own structs in it wrap.
func (g *graph) given(of types.Type, calls string) int {
	type key struct {
		of    types.Type
		calls string
	}
	of = types.Unalias(of)
	if wanted, ok := of.Underlying().(*types.Interface); ok && wanted.NumMethods() == 0 {
		of = anything
	}
	return g.junction(key{of, calls}, func() []int {
		links := g.calledOn(of, calls)
		for _, part := range g.held(of) {
			if calls != "" || !types.IsInterface(part) {
				links = append(links, g.given(part, calls))
			}
		}
		return links
	})
}

func (g *graph) calledOn(of types.Type, calls string) (links []int) {
	var methods []*types.Func
	switch of := of.(type) {
	case *types.Interface:
		methods = slices.Collect(of.Methods())
	case *types.Named:
		if of.Obj().Pkg() != g.Types {
			return g.wrappedBy(of)
		}
		methods = slices.Collect(of.Origin().Methods())
	}
	for _, method := range methods {
		if calls == everyExported && method.Exported() {
			links = append(links, g.given(method.Signature().Results(), calls))
		} else if !slices.Contains(strings.Fields(calls), method.Name()) {
			continue
		}
		g.dispatched[method] = true
		links = append(links, g.named(method, nil)...)
	}
	return links
}

// wrappedBy lists the methods of the interfaces in a library's struct, which its own methods call.
func (g *graph) wrappedBy(named *types.Named) (links []int) {
	if record, ok := named.Origin().Underlying().(*types.Struct); ok {
		for field := range record.Fields() {
			// An error is only kept, or else asked for its text by another Error method.
			if inner, ok := field.Type().Underlying().(*types.Interface); ok && field.Type().String() != "error" {
				for method := range inner.Methods() {
					links = append(links, g.implementations(method))
				}
			}
		}
	}
	return links
}

// held lists the types that a value may hold directly.
func (g *graph) held(of types.Type) (parts []types.Type) {
	switch of := of.(type) {
	case *types.Named:
		if of.String() == "reflect.Value" {
			return []types.Type{anything}
		}
		return append(slices.Collect(of.TypeArgs().Types()), of.Origin().Underlying())
	case *types.TypeParam:
		return []types.Type{of.Underlying()}
	case *types.Interface:
		for _, concrete := range g.concrete {
			if hasMethodsOf(concrete, of) {
				parts = append(parts, concrete)
			}
		}
	case *types.Struct:
		for field := range of.Fields() {
			parts = append(parts, field.Type())
		}
	case *types.Tuple:
		for variable := range of.Variables() {
			parts = append(parts, variable.Type())
		}
	case *types.Map:
		return []types.Type{of.Key(), of.Elem()}
	case interface{ Elem() types.Type }:
		return []types.Type{of.Elem()}
	}
	return parts
}

// hasMethodsOf goes by names alone, since the type or the interface may be generic.
func hasMethodsOf(concrete types.Type, wanted *types.Interface) bool {
	for method := range wanted.Methods() {
		if found, _, _ := types.LookupFieldOrMethod(concrete, true, method.Pkg(), method.Name()); found == nil {
			return false
		}
	}
	return true
}

// concreteTypes lists the package's types that can have methods, even by embedding.
func (p *Package) concreteTypes() (concrete []types.Type) {
	for _, object := range p.Info.Defs {
		if name, ok := object.(*types.TypeName); ok && !types.IsInterface(name.Type()) {
			concrete = append(concrete, name.Type())
		}
	}
	for expr, value := range p.Info.Types {
		if _, ok := expr.(*ast.StructType); ok {
			concrete = append(concrete, value.Type)
		}
	}
	return concrete
}

// importedMethods lists the methods of the exported types that the package imports.
func (p *Package) importedMethods() (methods []*types.Func) {
	for _, imported := range p.Types.Imports() {
		for _, name := range imported.Scope().Names() {
			if object, ok := imported.Scope().Lookup(name).(*types.TypeName); ok && object.Exported() {
				if named, ok := object.Type().(*types.Named); ok {
					methods = slices.AppendSeq(methods, named.Methods())
				}
			}
		}
	}
	return methods
}
