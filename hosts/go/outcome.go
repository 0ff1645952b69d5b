package rollout

// #include "lib/rollout.h"
import "C"

import (
	"math"
	"unsafe"
)

// Never is the hour of something that didn't happen in the run. It's later than every real hour.
const Never = math.MaxInt

// An Outcome has the truth, beside what the team knew.
type Outcome struct {
	Timeline []Snapshot // one for each hour, from hour 0
	HaltedAt int
	Laptops  []History
	Reports  []Report // those that reached the team, in the order in which they did
}

// A Snapshot is the end of one hour, after that hour's decision.
type Snapshot struct {
	Ring                 int // the newest ring that has been offered the update, from 0
	IsHalted             bool
	Truth                Truth
	Known                Known
	ServerMB, NeighborMB int64 // the totals so far, of the update and the rollback package, by where they came from
}

// Truth is how many laptops are really in each state.
type Truth struct {
	Awake                        int
	Downloading, AwaitingRestart int // the update, leaving out those that have heard a halt
	Installed                    int
	Exposed                      int // installed and has the fault, whether or not it has struck
	Failed                       int
	HeardHalt                    int
	RolledBack                   int // these stay in Installed, Exposed and Failed
	CutOff                       int // by the fault, so that they can't roll back
	StillExposed, StillFailed    int // leaving out those that have rolled back
}

// Known is what the team's reports add up to.
type Known struct {
	Offered         int // in the rings that have been opened, and so either Silent or Installed
	Silent          int
	Installed       int // including the healthy, the faulty, the lapsed and those that have rolled back
	Healthy, Faulty int
	Lapsed          int // with no fault or rollback report, and only healthy ones that are too old to count
	RolledBack      int // and so no longer healthy, faulty or lapsed
}

// A History is what happened to one laptop. Any of its hours may be Never.
type History struct {
	Group                       int // a position in Fleet.Hardware
	Ring                        int
	IsAtRisk                    bool // it has the fault, or would have if it installed
	OfferHeardAt, HaltHeardAt   int
	DownloadedMB, Postponements int
	InstalledAt, FailedAt       int
	Known                       Status // what the team made of its reports in the last hour
	RollbackMB                  int    // how much of the rollback package it has fetched
	RollbackPostponements       int
	RolledBackAt                int
	IsCutOff                    bool
}

// A Report is one laptop's news of its health.
type Report struct {
	Laptop            int // a position in Outcome.Laptops
	Status            Status
	SentAt, ArrivesAt int
}

// A Status is what the team has heard from a laptop.
type Status uint8

const (
	Silent     Status = C.rollout_Status_silent
	Installed  Status = C.rollout_Status_installed
	Healthy    Status = C.rollout_Status_healthy
	Faulty     Status = C.rollout_Status_faulty
	Lapsed     Status = C.rollout_Status_lapsed      // only in a History, and never in a Report
	RolledBack Status = C.rollout_Status_rolled_back // a laptop's last report, which outranks its others
)

func decodeList[From, To any](data *From, size C.size_t, decode func(From) To) []To {
	decoded := make([]To, size)
	for i, item := range unsafe.Slice(data, size) {
		decoded[i] = decode(item)
	}
	return decoded
}

func decodeOutcome(o *C.rollout_Outcome) *Outcome {
	return &Outcome{
		Timeline: decodeList(o.timeline.data, o.timeline.size, decodeSnapshot),
		HaltedAt: decodeHour(o.halted_at),
		Laptops:  decodeList(o.laptops.data, o.laptops.size, decodeHistory),
		Reports:  decodeList(o.reports.data, o.reports.size, decodeReport),
	}
}

func decodeHour(hour C.rollout_IntOrNone) int {
	if !hour.is_some {
		return Never
	}
	return int(hour.value)
}

func decodeSnapshot(s C.rollout_Snapshot) Snapshot {
	return Snapshot{
		Ring:     int(s.ring),
		IsHalted: bool(s.is_halted),
		Truth: Truth{
			Awake:           int(s.truth.awake),
			Downloading:     int(s.truth.downloading),
			AwaitingRestart: int(s.truth.awaiting_restart),
			Installed:       int(s.truth.installed),
			Exposed:         int(s.truth.exposed),
			Failed:          int(s.truth.failed),
			HeardHalt:       int(s.truth.heard_halt),
			RolledBack:      int(s.truth.rolled_back),
			CutOff:          int(s.truth.cut_off),
			StillExposed:    int(s.truth.still_exposed),
			StillFailed:     int(s.truth.still_failed),
		},
		Known: Known{
			Offered:    int(s.known.offered),
			Silent:     int(s.known.silent),
			Installed:  int(s.known.installed),
			Healthy:    int(s.known.healthy),
			Faulty:     int(s.known.faulty),
			Lapsed:     int(s.known.lapsed),
			RolledBack: int(s.known.rolled_back),
		},
		ServerMB:   int64(s.server_mb),
		NeighborMB: int64(s.neighbor_mb),
	}
}

func decodeHistory(h C.rollout_History) History {
	return History{
		Group:                 int(h.group),
		Ring:                  int(h.ring),
		IsAtRisk:              bool(h.is_at_risk),
		OfferHeardAt:          decodeHour(h.offer_heard_at),
		HaltHeardAt:           decodeHour(h.halt_heard_at),
		DownloadedMB:          int(h.downloaded_mb),
		Postponements:         int(h.postponements),
		InstalledAt:           decodeHour(h.installed_at),
		FailedAt:              decodeHour(h.failed_at),
		Known:                 Status(h.known),
		RollbackMB:            int(h.rollback_mb),
		RollbackPostponements: int(h.rollback_postponements),
		RolledBackAt:          decodeHour(h.rolled_back_at),
		IsCutOff:              bool(h.is_cut_off),
	}
}

func decodeReport(r C.rollout_Report) Report {
	return Report{Laptop: int(r.laptop), Status: Status(r.status), SentAt: int(r.sent_at), ArrivesAt: int(r.arrives_at)}
}
