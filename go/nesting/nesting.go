// Package nesting tells whether a value can be handed to Stet.
package nesting

import "reflect"

// Stet refuses a result in which values nest more than 256 deep.
const maxDepth = 250

func IsTooDeep(value any) bool { return depth(reflect.ValueOf(value)) > maxDepth }

func depth(value reflect.Value) (deepest int) {
	switch value.Kind() {
	case reflect.Interface:
		return depth(value.Elem())
	case reflect.Slice:
		for i := range value.Len() {
			deepest = max(deepest, depth(value.Index(i)))
		}
	case reflect.Struct:
		for i := range value.NumField() {
			deepest = max(deepest, depth(value.Field(i)))
		}
		deepest++
	}
	return deepest
}
