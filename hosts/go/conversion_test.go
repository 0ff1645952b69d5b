package rollout

// These tests give every field its own value, and find it again by name on the other side. So they
// also fail if either side gains a field that isn't converted.

import (
	"fmt"
	"reflect"
	"strings"
	"testing"
	"unsafe"
)

// isList says whether v is one of the library's lists or texts.
func isList(v reflect.Value) bool {
	return v.Kind() == reflect.Struct && v.FieldByName("data").Kind() == reflect.Pointer
}

func settable(v reflect.Value) reflect.Value {
	return reflect.NewAt(v.Type(), unsafe.Pointer(v.UnsafeAddr())).Elem()
}

// A filler makes each number differ from the last, and each list two items long.
type filler struct {
	numbers, flags int
	trueFlag       int // only this one of the flags is set
}

func (f *filler) fill(v reflect.Value) {
	v = settable(v)
	f.numbers++
	switch kind := v.Kind(); {
	case isList(v):
		items := reflect.New(reflect.SliceOf(v.FieldByName("data").Type().Elem())).Elem()
		f.fill(items)
		settable(v.FieldByName("data")).Set(items.Index(0).Addr())
		settable(v.FieldByName("size")).SetUint(uint64(items.Len()))
	case kind == reflect.Struct:
		for i := range v.NumField() {
			f.fill(v.Field(i))
		}
	case kind == reflect.Slice || kind == reflect.Array:
		if kind == reflect.Slice {
			v.Set(reflect.MakeSlice(v.Type(), 2, 2))
		}
		for i := range v.Len() {
			f.fill(v.Index(i))
		}
	case kind == reflect.Bool:
		v.SetBool(f.flags == f.trueFlag)
		f.flags++
	case kind == reflect.String:
		v.SetString(fmt.Sprint("nø. ", f.numbers))
	case v.CanFloat():
		v.SetFloat(1 / float64(f.numbers))
	case v.CanInt():
		v.SetInt(1<<40 + int64(f.numbers)) // too large for a narrower type on the way
	default:
		v.SetUint(uint64(f.numbers))
	}
}

// flatten notes each value inside v under a path that's spelled the same in Go and in the library.
func flatten(v reflect.Value, path string, values map[string]string) {
	switch kind := v.Kind(); {
	case isList(v):
		data, size := v.FieldByName("data"), int(v.FieldByName("size").Uint())
		if data.Elem().Kind() == reflect.Struct {
			flatten(reflect.NewAt(reflect.ArrayOf(size, data.Type().Elem()), data.UnsafePointer()).Elem(), path, values)
		} else {
			values[path] = unsafe.String((*byte)(data.UnsafePointer()), size)
		}
	case kind == reflect.Struct && v.FieldByName("data").IsValid():
		flatten(v.FieldByName("data"), path, values)
	case kind == reflect.Struct && v.FieldByName("is_some").IsValid():
		values[path] = fmt.Sprint(Never)
		if v.FieldByName("is_some").Bool() {
			flatten(v.FieldByName("value"), path, values)
		}
	case kind == reflect.Struct:
		for i := range v.NumField() {
			// A field that's called _ is padding.
			if name := strings.ReplaceAll(v.Type().Field(i).Name, "_", ""); name != "" {
				flatten(v.Field(i), path+"."+strings.ToLower(name), values)
			}
		}
	case kind == reflect.Slice || kind == reflect.Array:
		for i := range v.Len() {
			flatten(v.Index(i), fmt.Sprintf("%s[%d]", path, i), values)
		}
	default:
		values[path] = fmt.Sprint(v)
	}
}

func expectEveryField[From, To any](t *testing.T, convert func(*From) *To) {
	for trueFlag, flags := 0, 1; trueFlag < flags; trueFlag++ {
		var from From
		f := filler{trueFlag: trueFlag}
		f.fill(reflect.ValueOf(&from).Elem())
		flags = f.flags

		want, got := map[string]string{}, map[string]string{}
		flatten(reflect.ValueOf(from), "", want)
		flatten(reflect.ValueOf(*convert(&from)), "", got)
		for path := range want {
			if got[path] != want[path] {
				t.Fatalf("%s is %q, want %q", path, got[path], want[path])
			}
		}
		if len(got) != len(want) || len(want) < 50 {
			t.Fatalf("%d values became %d", len(want), len(got))
		}
	}
}

func TestEveryFieldOfAScenarioReachesTheLibrary(t *testing.T) {
	var e encoder
	defer e.Unpin()
	expectEveryField(t, byPointer(e.scenario))
}

func byPointer[From, To any](convert func(From) To) func(*From) To {
	return func(from *From) To { return convert(*from) }
}

func TestEveryFieldOfAnOutcomeComesBack(t *testing.T) { expectEveryField(t, decodeOutcome) }
