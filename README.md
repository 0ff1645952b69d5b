# Updates for Sleeping Laptops

A library for Go that tests a rollout policy against invented laptops that sleep, travel and
postpone restarts. You give it hardware groups, working habits, a policy and an update with a
delayed fault. It gives back, for each hour, the true exposure beside what the team knew, and also
each laptop's history and every report that arrived.

## Try it
You need Stet, Go 1.22 or later, and a C compiler.

    stet release rollout.stet --lib c -o hosts/go/lib
    cd hosts/go
    go run ./cmd/compare -seed 2

That tries four policies on 5,000 laptops, and then charts one of them day by day:

    policy       halted  faults known then  exposed then  exposed in the end  if sound, 90% by
    all at once  day 5   88                 281           281                 day 5
    quick rings  day 12  87                 279           279                 day 11
    long soak    day 10  3                  46            46                  day 16
    by hardware  day 4   3                  12            12                  day 22

A laptop is *exposed* once it has installed and has the fault, whether or not that has struck yet.
The last column is what caution costs: when 90% would have had a good update. Small pilots depend on
luck, so compare policies over many seeds. With `-seed 1`, the last policy exposes 120.

## Call it
In your module, point the import path `rollout` at hosts/go:

    go mod edit -require rollout@v0.0.0 -replace rollout=PATH/TO/hosts/go

`rollout.Run(scenario)` returns an `Outcome`, and `rollout.Validate(scenario)` only checks the
scenario. Both name a wrong field in a `*Problem`, and any number of goroutines may call them.
Start from [the example](hosts/go/example_test.go). Every field is described in
[scenario.go](hosts/go/scenario.go) and [outcome.go](hosts/go/outcome.go), and [NOTES.md](NOTES.md)
has the finer rules. Four weeks of 100,000 laptops take about 2.5 seconds and 60 MB.

## What's proved
- No laptop installs an incomplete download, or gets more postponements than the policy allows.
- A laptop hears a halt only after the team has called one, and only when it's connected and due to
  check in. If it is, it doesn't miss the halt. After that it never downloads or installs.
- The post delivers no report early or twice, and loses none. The team receives none before it
  arrives, and counts a laptop as silent unless a report of its own has come. Late good news never
  hides a reported fault.
- Each decision to halt, widen or wait is exactly what the policy says of the team's records. A ring
  is never passed without a healthy report from one of its own laptops, given that it has a laptop
  and asks for at least 1%. That an empty ring or a share of 0% is refused is only tested.

## What's only tested
- Sleep, trips and leave, the fault's timing, when a laptop is cut off, and what it reports.
- That a laptop carries on through its hours until it hears a halt.
- Sharing and bandwidth, picking the rings, the hourly counts, and refusing bad scenarios.
- That a seed gives the same waking hours and the same laptops at risk under every policy.
- That a whole run's decisions can be made again from its reports, by a separate plain model.
- The Go package, including calls from several goroutines.

Indexes and arithmetic are checked at run time. If a check fails, or memory runs out, that call
returns an error and the Go program carries on.
