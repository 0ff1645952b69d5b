fn office(uplink_mb_per_hour: Int, neighbor_mb_per_hour: Int) -> Office {
  Office { name: "office", uplink_mb_per_hour, neighbor_mb_per_hour }
}

// Returns what each gets from the server and from a neighbor, of an update of 100 MB.
fn plan(place: Office, held: [Int], shares_downloads: Bool) -> List<(Int, Int)> {
  peers = held.map(held_mb => Peer { held_mb, wanted_mb: 100 - held_mb })
  plan_hour(place, peers, shares_downloads).map(got => (got.server_mb, got.neighbor_mb))
}

expect plan(office(60, 500), [], true).is_empty()

test "without sharing, the uplink is split evenly, and what one doesn't need goes to the others" {
  expect plan(office(60, 500), [0, 0, 0], false) == [(20, 0), (20, 0), (20, 0)]
  expect plan(office(60, 500), [0, 96, 100, 10], false) == [(28, 0), (4, 0), (0, 0), (28, 0)]
  expect plan(office(60, 0), [0, 0, 0], true) == [(20, 0), (20, 0), (20, 0)]
}

test "what can't be split evenly goes to those that need most, and in a tie to the first" {
  expect plan(office(5, 0), [0, 20, 10], false) == [(2, 0), (1, 0), (2, 0)]
  expect plan(office(5, 0), [10, 10, 0], false) == [(2, 0), (1, 0), (2, 0)]
}

test "neighbors share a download that's still partial" {
  expect plan(office(60, 500), [0, 10, 5], true) == [(0, 70), (60, 0), (0, 65)]
  expect plan(office(0, 500), [0, 10, 5], true) == [(0, 10), (0, 0), (0, 5)]
}

test "the uplink helps when copying is slow" {
  expect plan(office(60, 10), [100, 0, 0], true) == [(0, 0), (30, 10), (30, 10)]
}

test "a download gets only what another has left of the uplink, and can still be copied" {
  peers = [0, 10].map(held_mb => Peer { held_mb, wanted_mb: 100 - held_mb })
  (used_mb, fetched_mb) = each((45, 15), (60, 0))
  expect plan_hour(office(60, 500), peers, true, used_mb)
    == [Transfer { neighbor_mb: 10 + fetched_mb }, Transfer { server_mb: fetched_mb }]
}

test "no limit is passed, nothing is copied that no neighbor has, and no uplink is wasted" (
  laptops: List<(u8, u8)>,
  uplink: u8,
  copying: u8,
  shares_downloads: Bool,
) {
  peers = laptops.map(((held_mb, wanted_mb)) => Peer { held_mb, wanted_mb })
  transfers = plan_hour(office(uplink, copying), peers, shares_downloads)
  fetched_mb = transfers.sum(got => got.server_mb)
  expect transfers.size == peers.size and fetched_mb <= uplink

  for at, got in transfers {
    peer = peers[at]
    expect got.server_mb >= 0 and 0 <= got.neighbor_mb <= copying
    expect got.server_mb + got.neighbor_mb <= peer.wanted_mb
    expect got.server_mb + got.neighbor_mb == peer.wanted_mb or fetched_mb == uplink
    if got.neighbor_mb == 0 { continue }

    var has_source = false
    for other, source in peers {
      source_mb = source.held_mb + transfers[other].server_mb
      if other != at and source_mb >= peer.held_mb + got.neighbor_mb { has_source = true }
    }

    expect shares_downloads and has_source
  }
}

// Goes round the laptops with a megabyte at a time, in the order of what they needed at the start.
fn deal(uplink_mb: Int, needs: [Int]) -> List<Int> {
  turns = List.filled_by(needs.size, at => Int(at)).sorted_by(at => (-needs[at], at))
  var dealt = List.filled(needs.size, 0)
  for _ in 0..uplink_mb {
    at = turns.filter(at => dealt[at] < needs[at]).min_by(at => dealt[at]) else break
    dealt[at] += 1
  }

  dealt
}

type FewMegabytes = Int where 0 <= it <= 12

test "what's left of the uplink is split as if it were dealt out a megabyte at a time" (
  laptops: List<(FewMegabytes, FewMegabytes)>,
  uplink: u8,
  copying: FewMegabytes,
  shares_downloads: Bool,
) {
  peers = laptops.map(((held_mb, wanted_mb)) => Peer { held_mb, wanted_mb })
  transfers = plan_hour(office(uplink, copying), peers, shares_downloads)
  var first_call = List.filled(peers.size, 0)
  if shares_downloads and copying > 0 and peers.find_max_by(peer => peer.held_mb) is some(leader) {
    first_call[leader] = min(uplink, peers[leader].wanted_mb)
  }

  needs = List.filled_by(
    peers.size,
    at => peers[at].wanted_mb - transfers[at].neighbor_mb - first_call[at],
  )
  dealt = deal(uplink - first_call.sum(), needs)
  for at, got in transfers { expect got.server_mb == first_call[at] + dealt[at] }
}
