// Finds the suppliers that have more than one eligible bid.
part of obstacles

spec fn has_two_bids(key: Text, eligible: [Bid]) -> Bool {
  any at, bid in eligible {
    names.key(bid.bidder) == key
      and any earlier in eligible[..at] { names.key(earlier.bidder) == key }
  }
}

// A bid under this name comes after just one other from the same supplier.
spec fn bids_again(bidder: Name, eligible: [Bid]) -> Bool {
  any at, bid in eligible {
    bid.bidder == bidder
      and (any earlier in eligible[..at] { names.key(earlier.bidder) == names.key(bid.bidder) })
      and not has_two_bids(names.key(bid.bidder), eligible[..at])
  }
}

spec fn tells_of_second_bid(obstacles: [Obstacle], key: Text) -> Bool {
  any obstacle in obstacles {
    obstacle.problem is :second_bid and names.key(obstacle.bidder) == key
  }
}

// Each supplier with more than one eligible bid is pointed out, and only once.
spec fn tells_of_second_bids_once(obstacles: [Obstacle], eligible: [Bid]) -> Bool {
  (every key: Text {
    tells_of_second_bid(obstacles, key) == has_two_bids(key, eligible)
  })
    and every at, obstacle in obstacles {
      obstacle.problem is not :second_bid
        or not tells_of_second_bid(obstacles[..at], names.key(obstacle.bidder))
    }
}

fn second_bids(eligible: [Bid]) -> List<Obstacle> {
  claim every obstacle: Obstacle {
    result.has(obstacle)
      == (obstacle.problem is :second_bid and bids_again(obstacle.bidder, eligible))
  }

  claim tells_of_second_bids_once(result, eligible)

  var seen = Set<Text>(), seen_twice = Set<Text>(), obstacles = List<Obstacle>()
  for at, bid in eligible {
    invariant every key: Text {
      seen.has(key) == any done in eligible[..at] { names.key(done.bidder) == key }
    }

    invariant every obstacle: Obstacle {
      obstacles.has(obstacle)
        == (obstacle.problem is :second_bid and bids_again(obstacle.bidder, eligible[..at]))
    }

    invariant every key: Text { seen_twice.has(key) == has_two_bids(key, eligible[..at]) }
    invariant tells_of_second_bids_once(obstacles, eligible[..at])

    supplier = names.key(bid.bidder)
    if not seen.add(supplier) and seen_twice.add(supplier) {
      obstacles.push(Obstacle { bidder: bid.bidder, problem: :second_bid })
    }
  }

  obstacles
}

pub spec fn are_from_different_suppliers(bids: [Bid]) -> Bool {
  every i in 0..bids.size {
    every j in 0..i { names.key(bids[j].bidder) != names.key(bids[i].bidder) }
  }
}

pub proof fn second_bid_is_never_missed(rules: Rules, eligible: [Bid]) {
  claim if find(rules, eligible) returns found and found.is_empty() {
    are_from_different_suppliers(eligible)
  }

  if find(rules, eligible) returns found and found.is_empty() {
    prove every bid in eligible { not has_two_bids(names.key(bid.bidder), eligible) }
  }
}
