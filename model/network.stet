// Divides an hour of an office's bandwidth among the laptops that are there. A download is fetched
// from its start, so a laptop that's further along has everything that one behind it has.

import ./scenario { Office }

pub data Peer { held_mb: Int, wanted_mb: Int }
pub data Transfer { server_mb: Int = 0, neighbor_mb: Int = 0 }

// Returns a transfer for each of the peers of one download. `used_mb` is how much of the uplink
// another download has already taken in this hour.
pub fn plan_hour(
  office: Office,
  peers: [Peer],
  shares_downloads: Bool,
  used_mb: Int = 0,
) -> List<Transfer> {
  require used_mb <= office.uplink_mb_per_hour
  claim result.size == peers.size

  // Without sharing, no laptop falls more than 1 MB behind another, unless it was further behind
  // already, and then it loses no more ground.
  claim if not shares_downloads {
    every at, peer in peers {
      every other_at, other in peers {
        still_wanted(peer, result[at]) - still_wanted(other, result[other_at])
          <= max(1, peer.wanted_mb - other.wanted_mb)
      }
    }
  }

  var transfers = List.filled(peers.size, Transfer {})
  var uplink_mb = office.uplink_mb_per_hour - used_mb

  // One laptop gets first call on the uplink. If they all split it, they'd all fetch the same part,
  // and have nothing to share.
  can_share = shares_downloads and office.neighbor_mb_per_hour > 0
  if can_share and peers.find_max_by(peer => peer.held_mb) is some(leader) {
    fetched_mb = min(uplink_mb, peers[leader].wanted_mb)
    transfers[leader].server_mb = fetched_mb
    uplink_mb -= fetched_mb

    on_hand_mb = peers[leader].held_mb + fetched_mb
    for at, peer in peers {
      if at == leader { continue }
      copyable_mb = min(on_hand_mb - peer.held_mb, office.neighbor_mb_per_hour)
      transfers[at].neighbor_mb = min(copyable_mb, peer.wanted_mb)
    }
  }

  split_uplink(uplink_mb, peers, edit transfers)
  transfers
}

// A peer's position, and how much more it could take in this hour.
data Need { at: Int, missing_mb: Int }

fn split_uplink(uplink_mb: Int, peers: [Peer], edit transfers: [Transfer]) {
  spec was = old transfers
  require uplink_mb >= 0 and transfers.size == peers.size
  claim every at, peer in peers {
    every other_at, other in peers {
      still_wanted(peer, transfers[at]) - still_wanted(other, transfers[other_at])
        <= max(1, still_wanted(peer, was[at]) - still_wanted(other, was[other_at]))
    }
  }

  var queue = List<Need>(), left_mb = uplink_mb
  for at, peer in peers {
    invariant lists_each_need(queue, peers[..at], was)

    missing_mb = peer.wanted_mb - transfers[at].server_mb - transfers[at].neighbor_mb
    if missing_mb > 0 { queue.push(Need { at, missing_mb }) }
  }

  // The queue has those that need most at its front, and ties in the peers' order. It's served from
  // the back, so what's left of a share, and the odd megabytes, end up with those at the front.
  queue.sort_by_int(need => -need.missing_mb)
  prove lists_each_need(queue, peers, was)
  for ahead, need in reverse queue {
    invariant left_mb >= 0 and transfers.size == was.size
    invariant every at, peer in peers {
      transfers[at].neighbor_mb == was[at].neighbor_mb
        and (still_wanted(peer, was[at]) > 0 or transfers[at] == was[at])
    }

    invariant every place in 0..ahead { transfers[queue[place].at] == was[queue[place].at] }
    invariant is_even_from(ahead, queue, left_mb, was, transfers)

    share_mb = min(need.missing_mb, left_mb / (ahead + 1))
    transfers[need.at].server_mb += share_mb
    left_mb -= share_mb
  }
}

spec fn still_wanted(peer: Peer, transfer: Transfer) -> Int {
  peer.wanted_mb - transfer.server_mb - transfer.neighbor_mb
}

// Each peer that wants more is in the queue just once.
spec fn lists_each_need(queue: [Need], peers: [Peer], transfers: [Transfer]) -> Bool {
  peers.size <= transfers.size
    and (every need in queue {
      0 <= need.at < peers.size
        and 0 < need.missing_mb
        and need.missing_mb == still_wanted(peers[need.at], transfers[need.at])
    })
    and (every later in 0..queue.size {
      every place in 0..later { queue[place].at != queue[later].at }
    })
    and every at, peer in peers {
      still_wanted(peer, transfers[at]) <= 0 or queue.any(need => need.at == at)
    }
}

// Each that has been served got no more than those ahead of it have got or will get, and at most
// 1 MB less unless that was all it needed. The first `ahead` are still to share `left_mb`.
spec fn is_even_from(
  ahead: Int,
  queue: [Need],
  left_mb: Int,
  was: [Transfer],
  now: [Transfer],
) -> Bool {
  every served in ahead..queue.size {
    got = share_of(queue[served], was, now)
    is_done = got == queue[served].missing_mb
    0 <= got <= queue[served].missing_mb
      and got * ahead <= left_mb
      and (is_done or ahead == 0 or left_mb <= (got + 1) * ahead)
      and every place in ahead..served {
        more = share_of(queue[place], was, now)
        got <= more and (is_done or more <= got + 1)
      }
  }
}

spec fn share_of(need: Need, was: [Transfer], now: [Transfer]) -> Int {
  now[need.at].server_mb - was[need.at].server_mb
}
