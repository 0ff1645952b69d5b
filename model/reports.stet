// Health reports, and their slow way to the team.

// What the team has heard from a laptop. A laptop reports them in this order, but never says that
// it's silent or lapsed. It's lapsed when its healthy reports are all too old to count. Hosts see
// each one's position, so a new one goes last.
pub type Status = silent | installed | healthy | faulty | lapsed | rolled_back

pub data Report { laptop: Int, status: Status, sent_at: Int, arrives_at: Int }

// The reports that have been sent and haven't arrived. They can overtake one another.
pub type Post { pub readonly in_transit: List<Report> }

pub fn Post.new() -> Post { Post { in_transit: [] } }

pub fn Post.send(edit self, report: Report) {
  claim @in_transit == old @in_transit + [report]

  @in_transit.push(report)
}

pub fn Post.deliver(edit self, now: Int) -> List<Report> {
  // None is early, and none is lost or delivered twice.
  claim result == (old @in_transit).filter(report => report.arrives_at <= now)
  claim @in_transit == (old @in_transit).filter(report => report.arrives_at > now)

  arrived = @in_transit.filter(report => report.arrives_at <= now)
  @in_transit.retain(report => report.arrives_at > now)
  arrived
}
