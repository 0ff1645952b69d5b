package rollout

import (
	"errors"
	"fmt"
	"reflect"
	"strings"
	"testing"
)

// tenDesks has ten laptops that are always awake in one office, and that all fail after 8 hours.
func tenDesks() Scenario {
	everyDay := [7]bool{true, true, true, true, true, true, true}
	return Scenario{
		Seed:  1,
		Hours: 48,
		Fleet: Fleet{
			Hardware: []HardwareGroup{{"slim", []Cohort{{10, "desk", "Tromsø"}}}},
			Habits:   []Habit{{Name: "desk", Workdays: everyDay, HoursPerDay: 24}},
			Offices:  []Office{{Name: "Tromsø", UplinkMBPerHour: 1000, NeighborMBPerHour: 1000}},
		},
		Update: Update{SizeMB: 100, Fault: Fault{Risks: []Risk{{"slim", 1}}, Delay: HourRange{8, 8}}},
		Policy: Policy{
			Team:    TeamRules{Pilots: []Ring{{Laptops: 2, HealthyPercent: 100}}, HaltFaults: 1},
			Devices: DeviceRules{CheckInHours: 1, SoakHours: 4, MaxPostponements: 2, PostponeHours: 3},
		},
		ReportDelay: HourRange{5, 5},
	}
}

// eachField visits everything inside v that isn't a struct or a slice, with its path.
func eachField(v reflect.Value, path string, visit func(reflect.Value, string)) {
	switch v.Kind() {
	case reflect.Struct:
		for i := range v.NumField() {
			eachField(v.Field(i), path+"."+v.Type().Field(i).Name, visit)
		}
	case reflect.Slice:
		for i := range v.Len() {
			eachField(v.Index(i), fmt.Sprintf("%s[%d]", path, i), visit)
		}
	default:
		visit(v, path)
	}
}

// badValues has an entry for each type of field, which is empty if any value will do.
var badValues = map[reflect.Type][]any{
	reflect.TypeFor[int]():     {-99, 1 << 62},
	reflect.TypeFor[float64](): {-99.0, float64(1 << 62)},
	reflect.TypeFor[string]():  {"\xff", "cut short \xc3", "\xed\xa0\x80"},
	reflect.TypeFor[Picking](): {EvenlyByHardware + 1, Picking(255)},
	reflect.TypeFor[int64]():   {},
	reflect.TypeFor[bool]():    {},
	reflect.TypeFor[[7]bool](): {},
}

// This also shows that each number lands in the library's field of the same name.
func TestEveryWrongFieldIsNamed(t *testing.T) {
	s := tenDesks()
	s.Fleet.Habits = append(s.Fleet.Habits, Habit{Name: "idle"})
	s.Fleet.Offices = append(s.Fleet.Offices, Office{Name: "Rome"})
	s.Fleet.Hardware = append(s.Fleet.Hardware, HardwareGroup{"old", []Cohort{{1, "idle", "Rome"}, {1, "desk", "Rome"}}})
	s.Update.Fault.Risks = append(s.Update.Fault.Risks, Risk{"old", 1})
	mustRun(t, s)

	eachField(reflect.ValueOf(&s).Elem(), "", func(field reflect.Value, path string) {
		defer field.Set(reflect.ValueOf(field.Interface()))
		values, isListed := badValues[field.Type()]
		if !isListed {
			t.Errorf("badValues has no entry for %s", path)
		}
		for _, bad := range values {
			field.Set(reflect.ValueOf(bad))
			_, runErr := Run(s)
			for _, err := range []error{Validate(s), runErr} {
				var problem *Problem
				if !errors.As(err, &problem) || !strings.EqualFold("."+strings.ReplaceAll(problem.Field, "_", ""), path) {
					t.Errorf("with %s = %#v, got %v", path, bad, err)
				}
			}
		}
	})
}

func TestAProblemSaysWhereAndWhy(t *testing.T) {
	s := tenDesks()
	s.Fleet.Offices = nil
	want := `rollout: fleet.hardware[0].cohorts[0].office is "Tromsø", which the fleet doesn't have`
	if err := Validate(s); err == nil || err.Error() != want {
		t.Errorf("got %v", err)
	}
}

func TestHealthyForHoursIsFromZeroToABillion(t *testing.T) {
	s := tenDesks()
	for _, s.Policy.Team.HealthyForHours = range []int{-1, 1_000_000_001} {
		var problem *Problem
		if err := Validate(s); !errors.As(err, &problem) || problem.Field != "policy.team.healthy_for_hours" {
			t.Errorf("got %v", err)
		}
	}
	s.Policy.Team.HealthyForHours = 1_000_000_000
	mustRun(t, s)
}

func TestPatienceHoursIsFromZeroToABillion(t *testing.T) {
	s := tenDesks()
	s.Policy.Team.Pilots = append(s.Policy.Team.Pilots, s.Policy.Team.Pilots[0])
	second := &s.Policy.Team.Pilots[1]
	for _, second.PatienceHours = range []int{-1, 1_000_000_001} {
		var problem *Problem
		if err := Validate(s); !errors.As(err, &problem) || problem.Field != "policy.team.pilots[1].patience_hours" {
			t.Errorf("got %v", err)
		}
	}
	second.PatienceHours = 1_000_000_000
	mustRun(t, s)
}

func TestANameInLatin1IsAProblem(t *testing.T) {
	s := tenDesks()
	s.Fleet.Hardware[0].Cohorts[0].Office = "Troms\xf8"
	want := Problem{"fleet.hardware[0].cohorts[0].office", `is "Troms\xf8", which isn't UTF-8`}
	var problem *Problem
	if err := Validate(s); !errors.As(err, &problem) || *problem != want {
		t.Errorf("got %v", err)
	}
}

// Validate refuses these first, so this goes around it to make the library stop.
func TestAStopInTheLibraryIsAnError(t *testing.T) {
	badText, badPicking := tenDesks(), tenDesks()
	badText.Fleet.Hardware[0].Name = "\xff"
	badPicking.Policy.Picking = 7
	for _, s := range []Scenario{badText, badPicking} {
		if err := validateInLibrary(s); err == nil || !strings.HasPrefix(err.Error(), "rollout: the library stopped") {
			t.Errorf("got %v", err)
		}
	}
}
