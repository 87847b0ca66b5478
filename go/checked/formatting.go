package checked

import "go/types"

// Formats works out what fmt may run when it prints a value, with any verb.
type Formats struct {
	*Package
	known map[formatted][]*types.Func
}

// One pointer type is made for each place where it's written, so it goes by what it points to.
type formatted struct {
	of        types.Type
	isPointer bool
}

func (p *Package) Formats() *Formats { return &Formats{p, map[formatted][]*types.Func{}} }

// Methods lists what printing a value may call, apart from package time's methods, which only
// compute. It has nil for an interface, which may hold a value with any.
func (f *Formats) Methods(of types.Type) []*types.Func {
	key := formatted{of: types.Unalias(of)}
	if pointer, ok := key.of.(*types.Pointer); ok {
		key = formatted{types.Unalias(pointer.Elem()), true}
	}
	if _, ok := f.known[key]; !ok {
		f.known[key] = f.methods(of)
	}
	return f.known[key]
}

func (f *Formats) methods(of types.Type) (methods []*types.Func) {
	for _, part := range printedParts(of) {
		if types.IsInterface(part) {
			return []*types.Func{nil}
		}
		for _, name := range []string{"Error", "Format", "GoString", "String"} {
			found, _, _ := types.LookupFieldOrMethod(part, false, nil, name)
			if method, ok := found.(*types.Func); ok && !f.declaredIn(method, "time") {
				methods = append(methods, method.Origin())
			}
		}
	}
	return methods
}

// printedParts lists a value's type, and those of all that it holds. Only the outermost pointer is
// followed, since fmt prints any other as an address.
func printedParts(of types.Type) (parts []types.Type) {
	seen := map[types.Type]bool{}
	var add func(types.Type)
	add = func(part types.Type) {
		if seen[part] {
			return
		}
		seen[part] = true
		parts = append(parts, part)
		switch inside := part.Underlying().(type) {
		case *types.Struct:
			for field := range inside.Fields() {
				add(field.Type())
			}
		case *types.Tuple:
			for result := range inside.Variables() {
				add(result.Type())
			}
		case *types.Map:
			add(inside.Key())
			add(inside.Elem())
		case *types.Slice:
			add(inside.Elem())
		case *types.Array:
			add(inside.Elem())
		}
	}
	add(of)
	if pointer, ok := of.Underlying().(*types.Pointer); ok {
		add(pointer.Elem())
	}
	return parts
}
