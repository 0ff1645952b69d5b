package rollout

import (
	"errors"
	"fmt"
	"reflect"
	"strings"
	"testing"
)

// tenDesks has ten laptops that are always awake in one office, and that all fail after 8 hours.
func tenDesks() Scenario {
	everyDay := [7]bool{true, true, true, true, true, true, true}
	return Scenario{
		Seed:  1,
		Hours: 48,
		Fleet: Fleet{
			Hardware: []HardwareGroup{{"slim", []Cohort{{10, "desk", "Tromsø"}}}},
			Habits:   []Habit{{Name: "desk", Workdays: everyDay, HoursPerDay: 24}},
			Offices:  []Office{{Name: "Tromsø", UplinkMBPerHour: 1000, NeighborMBPerHour: 1000}},
		},
		Update: Update{SizeMB: 100, Fault: Fault{Risks: []Risk{{"slim", 1}}, Delay: HourRange{8, 8}}},
		Policy: Policy{
			Team:    TeamRules{Pilots: []Ring{{Laptops: 2, HealthyPercent: 100}}, HaltFaults: 1},
			Devices: DeviceRules{CheckInHours: 1, SoakHours: 4, MaxPostponements: 2, PostponeHours: 3},
		},
		ReportDelay: HourRange{5, 5},
	}
}

// eachNumber visits every int and float64 inside v, with its path.
func eachNumber(v reflect.Value, path string, visit func(reflect.Value, string)) {
	switch v.Kind() {
	case reflect.Struct:
		for i := range v.NumField() {
			eachNumber(v.Field(i), path+"."+v.Type().Field(i).Name, visit)
		}
	case reflect.Slice:
		for i := range v.Len() {
			eachNumber(v.Index(i), fmt.Sprintf("%s[%d]", path, i), visit)
		}
	case reflect.Int, reflect.Float64:
		visit(v, path)
	}
}

// This also shows that each number lands in the library's field of the same name.
func TestEveryNumberIsChecked(t *testing.T) {
	s := tenDesks()
	if err := Validate(s); err != nil {
		t.Fatal(err)
	}
	eachNumber(reflect.ValueOf(&s).Elem(), "", func(number reflect.Value, path string) {
		defer number.Set(reflect.ValueOf(number.Interface()))
		for _, bad := range []int{-99, 1 << 62} {
			number.Set(reflect.ValueOf(bad).Convert(number.Type()))
			var problem *Problem
			err := Validate(s)
			if !errors.As(err, &problem) || !strings.EqualFold("."+strings.ReplaceAll(problem.Field, "_", ""), path) {
				t.Errorf("with %s = %d, got %v", path, bad, err)
			}
		}
	})
}

func TestAProblemSaysWhereAndWhy(t *testing.T) {
	s := tenDesks()
	s.Fleet.Offices = nil
	want := `rollout: fleet.hardware[0].cohorts[0].office is "Tromsø", which the fleet doesn't have`
	if err := Validate(s); err == nil || err.Error() != want {
		t.Errorf("got %v", err)
	}
}

func TestANameInLatin1IsAProblem(t *testing.T) {
	s := tenDesks()
	s.Fleet.Hardware[0].Cohorts[0].Office = "Troms\xf8"
	want := Problem{"fleet.hardware[0].cohorts[0].office", `is "Troms\xf8", which isn't UTF-8`}
	var problem *Problem
	if err := Validate(s); !errors.As(err, &problem) || *problem != want {
		t.Errorf("got %v", err)
	}
}

func TestValuesThatTheLibraryCannotHoldAreErrors(t *testing.T) {
	badText, badPicking := tenDesks(), tenDesks()
	badText.Fleet.Hardware[0].Name = "\xff"
	badPicking.Policy.Picking = 7
	for _, s := range []Scenario{badText, badPicking} {
		if err := Validate(s); err == nil || !strings.HasPrefix(err.Error(), "rollout: the library stopped") {
			t.Errorf("got %v", err)
		}
	}
}
