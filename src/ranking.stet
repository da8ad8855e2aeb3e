// Puts scored bids in order.
import ./fraction { Fraction }
import ./scoring { Score }

// Bids that tie share a place, and the next place is skipped, as in 1, 1, 3.
pub data Standing { place: Int, score: Score }

spec fn is_more(a: Fraction, b: Fraction) -> Bool { b.exact().is_below(a.exact()) }

// The higher total wins. Between equal totals, the first tie-break that tells them apart decides.
pub spec fn beats(a: Score, b: Score) -> Bool {
  opaque

  is_more(a.total, b.total) or (not is_more(b.total, a.total) and wins_from(a.merits, b.merits, 0))
}

// This is dictionary order. In one tender, the lists always have the same size.
spec fn wins_from(a: [Fraction], b: [Fraction], at: Int) -> Bool {
  decreases a.size - at

  if at < 0 or at >= a.size { return false }
  if at >= b.size { return true }
  is_more(a[at], b[at]) or (not is_more(b[at], a[at]) and wins_from(a, b, at + 1))
}

// A bid shares the place above it, or takes the one that its position gives: 1, 1, 3, not 1, 1, 2.
pub spec fn is_ranking(standings: [Standing]) -> Bool {
  (every i in 0..standings.size { 1 <= standings[i].place <= i + 1 })
    and (every i in 1..standings.size {
      standings[i].place == standings[i - 1].place or standings[i].place == i + 1
    })
    and (every i in 0..standings.size {
      every j in 0..i { standings[j].place <= standings[i].place }
    })
    and every a in standings {
      every b in standings { (a.place < b.place) == beats(a.score, b.score) }
    }
}

// A bid's place is one more than the number of bids that beat it.
pub proof fn place_counts_better_bids(standings: [Standing], at: Int) {
  require is_ranking(standings), 0 <= at < standings.size
  claim standings[at].place == 1 + standings.count(other => beats(other.score, standings[at].score))

  place = standings[at].place

  // The bids that beat it are exactly those above the first one in its place.
  prove every other in standings[..place - 1] { beats(other.score, standings[at].score) }
  prove every other in standings[place - 1..] { not beats(other.score, standings[at].score) }
  prove standings[..place - 1].count(other => beats(other.score, standings[at].score)) == place - 1
}

pub fn rank(take scores: List<Score>) -> List<Standing> {
  claim is_permutation(result.map(standing => standing.score), old scores)
  claim is_ranking(result)

  prove every a in scores {
    every b in scores { is_ahead(a, b) returns _ }
  }

  proof beats_is_an_order(scores)
  prove is_strict_weak_order(scores, (a, b) => is_ahead(a, b))
  scores.sort_with((a, b) => is_ahead(a, b))
  prove every i in 0..scores.size {
    every j in 0..i { not is_ahead(scores[i], scores[j]) }
  }

  number_places(scores)
}

fn is_ahead(a: Score, b: Score) -> Bool {
  claim result == beats(a, b)

  by_total = a.total.compare(b.total)
  if by_total != 0 { return by_total > 0 }
  at = level_tie_breaks(a, b)
  at < a.merits.size and (at >= b.merits.size or a.merits[at].compare(b.merits[at]) > 0)
}

// Returns how many tie-breaks leave two bids level. The next one, if there is one, decides.
pub fn level_tie_breaks(a: Score, b: Score) -> Size {
  claim wins_from(a.merits, b.merits, 0) == wins_from(a.merits, b.merits, result)
  claim if result < a.merits.size and result < b.merits.size {
    is_more(a.merits[result], b.merits[result]) or is_more(b.merits[result], a.merits[result])
  }

  for at, merit in a.merits {
    if not (b.merits.get(at) is some(other) and merit.compare(other) == 0) { return at }
  }

  a.merits.size
}

fn number_places(sorted: [Score]) -> List<Standing> {
  proved require every i in 0..sorted.size {
    every j in 0..i { not beats(sorted[i], sorted[j]) }
  }

  claim identical(result.map(standing => standing.score), sorted)
  claim is_ranking(result)

  proof beats_is_an_order(sorted)
  var standings = List<Standing>()
  for at, score in sorted {
    invariant standings.size == at
    invariant every i in 0..at { identical(standings[i].score, sorted[i]) }
    invariant is_ranking(standings)  // In a sorted list, one look at the bid above is enough.

    is_tied = at > 0 and not is_ahead(sorted[at - 1], score)
    standings.push(Standing {
      place: if is_tied { standings[at - 1].place } else { at + 1 },
      score,
    })
  }

  standings
}

proof fn beats_is_an_order(scores: [Score]) {
  claim is_strict_weak_order(scores, (a, b) => beats(a, b))

  prove every a in scores {
    every b in scores {
      every c in scores {
        not (beats(a, b) and beats(b, a)) and (not beats(a, c) or beats(a, b) or beats(b, c))
      }
    }
  } by {
    tie_breaks_are_an_order(a.merits, b.merits, c.merits, 0)
  }
}

proof fn tie_breaks_are_an_order(a: [Fraction], b: [Fraction], c: [Fraction], at: Int) {
  require 0 <= at <= a.size
  claim not (wins_from(a, b, at) and wins_from(b, a, at))
  claim not wins_from(a, c, at) or wins_from(a, b, at) or wins_from(b, c, at)
  decreases a.size - at

  if at < a.size and at < b.size and at < c.size { tie_breaks_are_an_order(a, b, c, at + 1) }
}
