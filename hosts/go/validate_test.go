package rollout

import (
	"errors"
	"fmt"
	"reflect"
	"strings"
	"testing"
)

// eachField visits everything inside v that isn't a struct or a slice, with its path.
func eachField(v reflect.Value, path string, visit func(reflect.Value, string)) {
	switch v.Kind() {
	case reflect.Struct:
		for i := range v.NumField() {
			eachField(v.Field(i), path+"."+v.Type().Field(i).Name, visit)
		}
	case reflect.Slice:
		for i := range v.Len() {
			eachField(v.Index(i), fmt.Sprintf("%s[%d]", path, i), visit)
		}
	default:
		visit(v, path)
	}
}

// badValues has an entry for each type of field, which is empty if any value will do.
var badValues = map[reflect.Type][]any{
	reflect.TypeFor[int]():     {-99, 1 << 62},
	reflect.TypeFor[float64](): {-99.0, float64(1 << 62)},
	reflect.TypeFor[string]():  {"\xff", "cut short \xc3", "\xed\xa0\x80"},
	reflect.TypeFor[Picking](): {EvenlyByHardware + 1, Picking(255)},
	reflect.TypeFor[int64]():   {},
	reflect.TypeFor[bool]():    {},
	reflect.TypeFor[[7]bool](): {},
}

// This also shows that each number lands in the library's field of the same name.
func TestEveryWrongFieldIsNamed(t *testing.T) {
	s := tenFailingDesks(8)
	s.Fleet.Habits = append(s.Fleet.Habits, Habit{Name: "idle"})
	s.Fleet.Offices = append(s.Fleet.Offices, Office{Name: "Rome"})
	s.Fleet.Hardware = append(s.Fleet.Hardware, HardwareGroup{"old", []Cohort{{1, "idle", "Rome"}, {1, "desk", "Rome"}}})
	s.Update.Fault.Risks = append(s.Update.Fault.Risks, Risk{"old", 1})
	mustRun(t, s)

	eachField(reflect.ValueOf(&s).Elem(), "", func(field reflect.Value, path string) {
		defer field.Set(reflect.ValueOf(field.Interface()))
		values, isListed := badValues[field.Type()]
		if !isListed {
			t.Errorf("badValues has no entry for %s", path)
		}
		for _, bad := range values {
			field.Set(reflect.ValueOf(bad))
			_, runErr := Run(s)
			for _, err := range []error{Validate(s), runErr} {
				var problem *Problem
				if !errors.As(err, &problem) || !strings.EqualFold("."+strings.ReplaceAll(problem.Field, "_", ""), path) {
					t.Errorf("with %s = %#v, got %v", path, bad, err)
				}
			}
		}
	})
}

func TestAProblemSaysWhereAndWhy(t *testing.T) {
	s := tenDesks()
	s.Fleet.Offices = nil
	want := `rollout: fleet.hardware[0].cohorts[0].office is "Tromsø", which the fleet doesn't have`
	if err := Validate(s); err == nil || err.Error() != want {
		t.Errorf("got %v", err)
	}
}

func TestHealthyForHoursAndPatienceHoursAreFromZeroToABillion(t *testing.T) {
	for field, set := range map[string]func(team *TeamRules, hours int){
		"policy.team.healthy_for_hours":        func(team *TeamRules, hours int) { team.HealthyForHours = hours },
		"policy.team.pilots[1].patience_hours": func(team *TeamRules, hours int) { team.Pilots[1].PatienceHours = hours },
	} {
		t.Run(field, func(t *testing.T) {
			s := tenFailingDesks(8)
			team := &s.Policy.Team
			team.Pilots = append(team.Pilots, team.Pilots[0])
			for _, hours := range []int{-1, 1_000_000_001} {
				set(team, hours)
				var problem *Problem
				if err := Validate(s); !errors.As(err, &problem) || problem.Field != field {
					t.Errorf("with %d, got %v", hours, err)
				}
			}
			set(team, 1_000_000_000)
			mustRun(t, s)
		})
	}
}

func TestANameInLatin1IsAProblem(t *testing.T) {
	s := tenDesks()
	s.Fleet.Hardware[0].Cohorts[0].Office = "Troms\xf8"
	want := Problem{"fleet.hardware[0].cohorts[0].office", `is "Troms\xf8", which isn't UTF-8`}
	var problem *Problem
	if err := Validate(s); !errors.As(err, &problem) || *problem != want {
		t.Errorf("got %v", err)
	}
}

// Validate refuses these first, so this goes around it to make the library stop.
func TestAStopInTheLibraryIsAnError(t *testing.T) {
	badText, badPicking := tenDesks(), tenDesks()
	badText.Fleet.Hardware[0].Name = "\xff"
	badPicking.Policy.Picking = 7
	for _, s := range []Scenario{badText, badPicking} {
		if err := validateInLibrary(s); err == nil || !strings.HasPrefix(err.Error(), "rollout: the library stopped") {
			t.Errorf("got %v", err)
		}
	}
}
