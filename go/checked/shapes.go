package checked

import (
	"go/types"
	"slices"
	"strconv"
)

// Shapes numbers types, so that those that can describe the same memory get the same number.
type Shapes struct {
	buckets map[string][]shape
	count   int
}

type shape struct {
	of types.Type
	id int
}

func (s *Shapes) ID(t types.Type) (id int, isNew bool) {
	t = types.Unalias(t)
	if _, ok := t.(*types.TypeParam); !ok {
		t = t.Underlying()
	}
	// One slice converts to pointers to arrays of different lengths.
	if array, ok := t.(*types.Array); ok {
		t = types.NewArray(array.Elem(), 0)
	}
	key := bucket(t)
	for _, known := range s.buckets[key] {
		if types.IdenticalIgnoreTags(known.of, t) {
			return known.id, false
		}
	}
	if s.buckets == nil {
		s.buckets = map[string][]shape{}
	}
	s.buckets[key] = append(s.buckets[key], shape{t, s.count})
	s.count++
	return s.count - 1, true
}

// bucket is the same for identical types.
func bucket(t types.Type) string {
	switch t := types.Unalias(t).(type) {
	case *types.Basic:
		return strconv.Itoa(int(t.Kind()))
	case *types.Named:
		return t.Obj().Name()
	case *types.Struct:
		if t.NumFields() > 0 {
			return t.Field(0).Name() + "," + strconv.Itoa(t.NumFields())
		}
	case interface{ Elem() types.Type }:
		return "*" + bucket(t.Elem())
	}
	return ""
}

// Core is the underlying type. For a type parameter, it's the one that all of its possible types
// share, or nil.
func Core(t types.Type) types.Type {
	if _, ok := types.Unalias(t).(*types.TypeParam); !ok {
		return t.Underlying()
	}
	allowed, _ := allowedTypes(t)
	if len(allowed) == 0 || slices.ContainsFunc(allowed, func(other types.Type) bool {
		return !types.Identical(other, allowed[0])
	}) {
		return nil
	}
	return allowed[0]
}

// IsAlwaysInteger reports whether a type parameter can only stand for integers.
func IsAlwaysInteger(t types.Type) bool {
	allowed, isAny := allowedTypes(t)
	return !isAny && !slices.ContainsFunc(allowed, func(one types.Type) bool {
		basic, ok := one.(*types.Basic)
		return !ok || basic.Info()&types.IsInteger == 0
	})
}

// allowedTypes lists the underlying types that a constraint allows, unless it allows any.
func allowedTypes(constraint types.Type) (allowed []types.Type, isAny bool) {
	terms, isAny := allowedTerms(types.NewTerm(false, constraint))
	for _, term := range terms {
		allowed = append(allowed, term.Type().Underlying())
	}
	return allowed, isAny
}

func allowedTerms(constraint *types.Term) (allowed []*types.Term, isAny bool) {
	switch t := constraint.Type().Underlying().(type) {
	case *types.Union:
		for term := range t.Terms() {
			more, isAny := allowedTerms(term)
			if isAny {
				return nil, true
			}
			allowed = append(allowed, more...)
		}
		return allowed, false
	case *types.Interface:
		isAny = true
		for embedded := range t.EmbeddedTypes() {
			limit, isOpen := allowedTerms(types.NewTerm(false, embedded))
			if isAny {
				allowed, isAny = limit, isOpen
			} else if !isOpen {
				allowed = common(allowed, limit)
			}
		}
		return allowed, isAny
	default:
		return []*types.Term{constraint}, false
	}
}

// common goes by names as well, since A and B have no type in common even if both are []int.
func common(these, those []*types.Term) (both []*types.Term) {
	for _, a := range these {
		for _, b := range those {
			if covers(a, b) {
				both = append(both, b)
			} else if covers(b, a) {
				both = append(both, a)
			}
		}
	}
	return both
}

func covers(outer, inner *types.Term) bool {
	if outer.Tilde() {
		return types.Identical(outer.Type(), inner.Type().Underlying())
	}
	return !inner.Tilde() && types.Identical(outer.Type(), inner.Type())
}

// IsGeneric reports whether a type parameter may appear in t's underlying type.
func IsGeneric(t types.Type) bool {
	_, isParameter := types.Unalias(t).(*types.TypeParam)
	return isParameter || mentionsParameter(t.Underlying())
}

func mentionsParameter(t types.Type) bool {
	var parts []types.Type
	switch t := types.Unalias(t).(type) {
	case *types.TypeParam:
		return true
	case *types.Named:
		parts = slices.Collect(t.TypeArgs().Types())
	case *types.Map:
		parts = append(parts, t.Key(), t.Elem())
	case interface{ Elem() types.Type }:
		parts = append(parts, t.Elem())
	case *types.Struct:
		for field := range t.Fields() {
			parts = append(parts, field.Type())
		}
	case *types.Signature:
		parts = append(parts, t.Params(), t.Results())
	case *types.Tuple:
		for variable := range t.Variables() {
			parts = append(parts, variable.Type())
		}
	case *types.Interface:
		for method := range t.Methods() {
			parts = append(parts, method.Type())
		}
	}
	return slices.ContainsFunc(parts, mentionsParameter)
}

// MayHoldFloat reports whether == on t may compare floats.
func MayHoldFloat(t types.Type) bool {
	switch t := t.Underlying().(type) {
	case *types.Basic:
		return t.Info()&(types.IsFloat|types.IsComplex) != 0
	case *types.Array:
		return MayHoldFloat(t.Elem())
	case *types.Struct:
		for field := range t.Fields() {
			if MayHoldFloat(field.Type()) {
				return true
			}
		}
	case *types.Interface:
		return true
	}
	return false
}
