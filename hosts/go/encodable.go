package rollout

import (
	"fmt"
	"unicode/utf8"
)

// checkEncodable returns a *Problem for a value that Go allows but the library's types don't. The
// library would stop at one before it could say which field it's in.
func checkEncodable(s Scenario) error {
	if s.Policy.Picking > EvenlyByHardware {
		message := fmt.Sprintf("is %d, but has to be AtRandom or EvenlyByHardware", s.Policy.Picking)
		return &Problem{Field: "policy.picking", Message: message}
	}

	var first error
	checkName := func(name, field string, positions ...any) {
		if first == nil && !utf8.ValidString(name) {
			first = &Problem{Field: fmt.Sprintf(field, positions...), Message: fmt.Sprintf("is %q, which isn't UTF-8", name)}
		}
	}
	for i, habit := range s.Fleet.Habits {
		checkName(habit.Name, "fleet.habits[%d].name", i)
	}
	for i, office := range s.Fleet.Offices {
		checkName(office.Name, "fleet.offices[%d].name", i)
	}
	for i, group := range s.Fleet.Hardware {
		checkName(group.Name, "fleet.hardware[%d].name", i)
		for j, cohort := range group.Cohorts {
			checkName(cohort.Habit, "fleet.hardware[%d].cohorts[%d].habit", i, j)
			checkName(cohort.Office, "fleet.hardware[%d].cohorts[%d].office", i, j)
		}
	}
	for i, risk := range s.Update.Fault.Risks {
		checkName(risk.Hardware, "update.fault.risks[%d].hardware", i)
	}
	return first
}
