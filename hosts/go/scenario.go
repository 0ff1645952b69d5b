package rollout

// A Scenario is everything that a run depends on. Time is in whole hours, and hour 0 is midnight
// UTC at the start of a Monday. A chance is from 0 to 1.
type Scenario struct {
	Seed        int64
	Hours       int // how long to simulate
	Fleet       Fleet
	Update      Update
	Policy      Policy
	ReportDelay HourRange // how long a report takes to reach the team after it has left its laptop
}

// An HourRange is a number of hours that's drawn evenly from Min to Max, including both.
type HourRange struct{ Min, Max int }

// A Fleet's laptops are numbered from 0, in the order of their groups and cohorts.
type Fleet struct {
	Hardware []HardwareGroup
	Habits   []Habit
	Offices  []Office
}

// A HardwareGroup is the laptops of one model, which share a risk of the fault.
type HardwareGroup struct {
	Name    string
	Cohorts []Cohort
}

// A Cohort is some laptops whose users have the same habit and office, given by name.
type Cohort struct {
	Laptops       int
	Habit, Office string
}

// A Habit is how one kind of person uses a laptop. Outside working hours it's asleep.
type Habit struct {
	Name           string
	Workdays       [7]bool // Monday comes first, unlike in package time
	StartHour      int     // local time, from 0 to 23
	HoursPerDay    int
	NapChance      float64 // that the lid stays shut for any one working hour
	HomeChance     float64 // that an ordinary day is spent at home and not in the office
	Trips          Absence
	OfflineChance  float64 // that a working hour on a trip has no connection
	Leave          Absence // begins only if a trip doesn't
	PostponeChance float64 // of putting off a restart, each time that there's a choice
	HomeMBPerHour  int
	TripMBPerHour  int
}

// An Absence is a run of days away from the usual desk.
type Absence struct {
	DailyChance float64 // on an ordinary day, that one begins the next day
	MeanDays    int     // counting weekends
}

// An Office is a place where laptops share an uplink, and may share downloads.
type Office struct {
	Name              string
	UTCOffset         int // in hours
	UplinkMBPerHour   int // what the whole office can fetch from the server
	NeighborMBPerHour int // what each laptop can copy from a neighbor
}

// An Update is what's being rolled out.
type Update struct {
	SizeMB     int
	Fault      Fault
	RollbackMB int // the size of the package that restores the old version
}

// A Fault is hidden in an update. The zero value is no fault.
type Fault struct {
	Risks         []Risk    // a group that isn't listed never has the fault
	Delay         HourRange // the waking hours between installing and failing
	SilenceChance float64   // that failing also cuts a laptop off, so that it never reports again
}

// A Risk is the chance that a laptop of one hardware group has the fault once it installs.
type Risk struct {
	Hardware string
	Chance   float64
}

// A Policy is what the device team is testing.
type Policy struct {
	Picking         Picking
	Team            TeamRules
	Devices         DeviceRules
	SharesDownloads bool // whether laptops in the same office copy their downloads from one another
	RollsBack       bool // whether a laptop that has installed restores the old version once it hears a halt
}

// Picking is how laptops are chosen for the pilot rings.
type Picking uint8

const (
	AtRandom         Picking = iota
	EvenlyByHardware         // one from each hardware group in turn
)

// TeamRules say what the team does with the reports that it has.
type TeamRules struct {
	// After the last of these comes a ring of all the other laptops.
	Pilots []Ring
	// It halts when there are HaltFaults fault reports, and they're at least HaltPercent of the
	// laptops that are faulty or count as healthy in that hour.
	HaltFaults, HaltPercent int
	// If this is set, each hardware group in a ring has to reach HealthyPercent too, and one
	// group's reports are enough for a halt.
	JudgesEachGroup bool
	// How long a healthy report counts for, after the hour in which it was sent. Above 0, a healthy
	// laptop says so again at every check-in. At 0 it says so once, and that never lapses.
	HealthyForHours int
}

// A Ring is a set of laptops that's offered the update before the rest.
type Ring struct {
	Laptops        int
	MinHours       int // the least time that it stays the newest ring
	HealthyPercent int // the share of its laptops that have to count as healthy whenever a later ring opens
	// Once it has been open for this long, its Silent laptops are left out of that share,
	// unless more than half are Silent. At 0, none is ever left out.
	PatienceHours int
}

// DeviceRules are the part of a policy that each laptop follows by itself.
type DeviceRules struct {
	CheckInHours             int // the least time between check-ins, for orders and reports
	SoakHours                int // the waking hours that it runs the update for before it reports healthy
	MaxPostponements         int
	PostponeHours            int // how long one postponement lasts, of either restart
	MaxRollbackPostponements int // counted apart from the update's
}
