package rollout

// #include "lib/rollout.h"
import "C"

import (
	"runtime"
	"unsafe"
)

// An encoder lays a Scenario out for the library, which reads it in place. What it has pinned has
// to stay so until the call returns.
type encoder struct{ runtime.Pinner }

func encodeList[From, To any](e *encoder, items []From, encode func(From) To) (*To, C.size_t) {
	// The spare item gives an empty list an address.
	encoded := make([]To, len(items)+1)
	for i, item := range items {
		encoded[i] = encode(item)
	}
	e.Pin(&encoded[0])
	return &encoded[0], C.size_t(len(items))
}

func (e *encoder) text(s string) C.rollout_Text {
	data, size := encodeList(e, []byte(s), func(b byte) byte { return b })
	return C.rollout_Text{data: (*C.char)(unsafe.Pointer(data)), size: size}
}

func (e *encoder) scenario(s Scenario) *C.rollout_Scenario {
	return &C.rollout_Scenario{
		seed:         C.int64_t(s.Seed),
		hours:        C.int64_t(s.Hours),
		fleet:        e.fleet(s.Fleet),
		update:       e.update(s.Update),
		policy:       e.policy(s.Policy),
		report_delay: e.hourRange(s.ReportDelay),
	}
}

func (e *encoder) hourRange(r HourRange) C.rollout_HourRange {
	return C.rollout_HourRange{min: C.int64_t(r.Min), max: C.int64_t(r.Max)}
}

func (e *encoder) fleet(f Fleet) (out C.rollout_Fleet) {
	out.hardware.data, out.hardware.size = encodeList(e, f.Hardware, e.group)
	out.habits.data, out.habits.size = encodeList(e, f.Habits, e.habit)
	out.offices.data, out.offices.size = encodeList(e, f.Offices, e.office)
	return out
}

func (e *encoder) group(g HardwareGroup) C.rollout_HardwareGroup {
	out := C.rollout_HardwareGroup{name: e.text(g.Name)}
	out.cohorts.data, out.cohorts.size = encodeList(e, g.Cohorts, e.cohort)
	return out
}

func (e *encoder) cohort(c Cohort) C.rollout_Cohort {
	return C.rollout_Cohort{laptops: C.int64_t(c.Laptops), habit: e.text(c.Habit), office: e.text(c.Office)}
}

func (e *encoder) habit(h Habit) C.rollout_Habit {
	out := C.rollout_Habit{
		name:             e.text(h.Name),
		start_hour:       C.int64_t(h.StartHour),
		hours_per_day:    C.int64_t(h.HoursPerDay),
		nap_chance:       C.double(h.NapChance),
		home_chance:      C.double(h.HomeChance),
		trips:            e.absence(h.Trips),
		offline_chance:   C.double(h.OfflineChance),
		leave:            e.absence(h.Leave),
		postpone_chance:  C.double(h.PostponeChance),
		home_mb_per_hour: C.int64_t(h.HomeMBPerHour),
		trip_mb_per_hour: C.int64_t(h.TripMBPerHour),
	}
	for day, works := range h.Workdays {
		out.workdays.data[day] = C.bool(works)
	}
	return out
}

func (e *encoder) absence(a Absence) C.rollout_Absence {
	return C.rollout_Absence{daily_chance: C.double(a.DailyChance), mean_days: C.int64_t(a.MeanDays)}
}

func (e *encoder) office(o Office) C.rollout_Office {
	return C.rollout_Office{
		name:                 e.text(o.Name),
		utc_offset:           C.int64_t(o.UTCOffset),
		uplink_mb_per_hour:   C.int64_t(o.UplinkMBPerHour),
		neighbor_mb_per_hour: C.int64_t(o.NeighborMBPerHour),
	}
}

func (e *encoder) update(u Update) C.rollout_Update {
	return C.rollout_Update{size_mb: C.int64_t(u.SizeMB), fault: e.fault(u.Fault), rollback_mb: C.int64_t(u.RollbackMB)}
}

func (e *encoder) fault(f Fault) C.rollout_Fault {
	out := C.rollout_Fault{delay: e.hourRange(f.Delay), silence_chance: C.double(f.SilenceChance)}
	out.risks.data, out.risks.size = encodeList(e, f.Risks, e.risk)
	return out
}

func (e *encoder) risk(r Risk) C.rollout_Risk {
	return C.rollout_Risk{hardware: e.text(r.Hardware), chance: C.double(r.Chance)}
}

func (e *encoder) policy(p Policy) C.rollout_Policy {
	out := C.rollout_Policy{
		picking: C.rollout_Picking(p.Picking),
		team: C.rollout_TeamRules{
			halt_faults:       C.int64_t(p.Team.HaltFaults),
			halt_percent:      C.int64_t(p.Team.HaltPercent),
			judges_each_group: C.bool(p.Team.JudgesEachGroup),
			healthy_for_hours: C.int64_t(p.Team.HealthyForHours),
		},
		devices: C.rollout_DeviceRules{
			check_in_hours:             C.int64_t(p.Devices.CheckInHours),
			soak_hours:                 C.int64_t(p.Devices.SoakHours),
			max_postponements:          C.int64_t(p.Devices.MaxPostponements),
			postpone_hours:             C.int64_t(p.Devices.PostponeHours),
			max_rollback_postponements: C.int64_t(p.Devices.MaxRollbackPostponements),
		},
		shares_downloads: C.bool(p.SharesDownloads),
		rolls_back:       C.bool(p.RollsBack),
	}
	out.team.pilots.data, out.team.pilots.size = encodeList(e, p.Team.Pilots, e.ring)
	return out
}

func (e *encoder) ring(r Ring) C.rollout_Ring {
	return C.rollout_Ring{
		laptops:         C.int64_t(r.Laptops),
		min_hours:       C.int64_t(r.MinHours),
		healthy_percent: C.int64_t(r.HealthyPercent),
		patience_hours:  C.int64_t(r.PatienceHours),
	}
}
