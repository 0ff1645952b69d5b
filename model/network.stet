// Divides an hour of an office's bandwidth among the laptops that are there. A download is fetched
// from its start, so a laptop that's further along has everything that one behind it has.

import ./scenario { Office }

pub data Peer { held_mb: Int, wanted_mb: Int }
pub data Transfer { server_mb: Int = 0, neighbor_mb: Int = 0 }

// Returns a transfer for each of the peers of one download. `used_mb` is how much of the uplink
// another download has already taken in this hour.
pub fn plan_hour(
  office: Office,
  peers: [Peer],
  shares_downloads: Bool,
  used_mb: Int = 0,
) -> List<Transfer> {
  require used_mb <= office.uplink_mb_per_hour
  claim result.size == peers.size

  // Without sharing, no laptop falls more than 1 MB behind another, unless it was further behind
  // already, and then it loses no more ground.
  claim if not shares_downloads {
    every at, peer in peers {
      every other_at, other in peers {
        still_wanted(peer, result[at]) - still_wanted(other, result[other_at])
          <= max(1, peer.wanted_mb - other.wanted_mb)
      }
    }
  }

  var transfers = List.filled(peers.size, Transfer {})
  var uplink_mb = office.uplink_mb_per_hour - used_mb

  // One laptop gets first call on the uplink. If they all split it, they'd all fetch the same part,
  // and have nothing to share.
  can_share = shares_downloads and office.neighbor_mb_per_hour > 0
  if can_share and peers.find_max_by(peer => peer.held_mb) is some(leader) {
    fetched_mb = min(uplink_mb, peers[leader].wanted_mb)
    transfers[leader].server_mb = fetched_mb
    uplink_mb -= fetched_mb

    on_hand_mb = peers[leader].held_mb + fetched_mb
    for at, peer in peers {
      if at == leader { continue }
      copyable_mb = min(on_hand_mb - peer.held_mb, office.neighbor_mb_per_hour)
      transfers[at].neighbor_mb = min(copyable_mb, peer.wanted_mb)
    }
  }

  split_uplink(uplink_mb, peers, edit transfers)
  transfers
}

// Those that need least go first, so that what they leave of their share goes to the others.
fn split_uplink(uplink_mb: Int, peers: [Peer], edit transfers: [Transfer]) {
  var queue = List<(Int, Int)>(), left_mb = uplink_mb
  for at, peer in peers {
    missing_mb = peer.wanted_mb - transfers[at].server_mb - transfers[at].neighbor_mb
    if missing_mb > 0 { queue.push((missing_mb, at)) }
  }

  queue.sort()
  for served, (missing_mb, at) in queue {
    share_mb = min(missing_mb, left_mb.ceil_div(queue.size - served))
    transfers[at].server_mb += share_mb
    left_mb -= share_mb
  }
}

spec fn still_wanted(peer: Peer, transfer: Transfer) -> Int {
  peer.wanted_mb - transfer.server_mb - transfer.neighbor_mb
}
