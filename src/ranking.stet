// Puts scored bids in order.
import ./fraction
import ./scoring { Score }

// Bids that tie share a place, and the next place is skipped, as in 1, 1, 3.
pub data Standing { place: Int, score: Score }

pub spec fn beats(a: Score, b: Score) -> Bool { b.total.exact().is_below(a.total.exact()) }

pub spec fn is_ranking(standings: [Standing]) -> Bool {
  (every i in 0..standings.size { 1 <= standings[i].place <= i + 1 })
    and (every i in 0..standings.size {
      every j in 0..i { standings[j].place <= standings[i].place }
    })
    and every a in standings {
      every b in standings { (a.place < b.place) == beats(a.score, b.score) }
    }
}

pub fn rank(take scores: List<Score>) -> List<Standing> {
  claim is_permutation(result.map(standing => standing.score), old scores)
  claim is_ranking(result)

  prove every a in scores {
    every b in scores { is_ahead(a, b) returns _ }
  }

  proof beats_is_an_order(scores)
  scores.sort_with((a, b) => is_ahead(a, b))
  number_places(scores)
}

fn is_ahead(a: Score, b: Score) -> Bool {
  claim result == beats(a, b)

  a.total.compare(b.total) > 0
}

fn number_places(sorted: [Score]) -> List<Standing> {
  proved require every i in 0..sorted.size {
    every j in 0..i { not beats(sorted[i], sorted[j]) }
  }

  claim identical(result.map(standing => standing.score), sorted)
  claim is_ranking(result)

  proof beats_is_an_order(sorted)
  var standings = List<Standing>()
  for at, score in sorted {
    invariant standings.size == at
    invariant every i in 0..at { identical(standings[i].score, sorted[i]) }
    invariant is_ranking(standings)

    is_tied = at > 0 and not is_ahead(sorted[at - 1], score)
    standings.push(Standing {
      place: if is_tied { standings[at - 1].place } else { at + 1 },
      score,
    })
  }

  standings
}

proof fn beats_is_an_order(scores: [Score]) {
  claim is_strict_weak_order(scores, (a, b) => beats(a, b))

  prove every a in scores {
    every b in scores {
      every c in scores { not beats(a, c) or beats(a, b) or beats(b, c) }
    }
  } by {
    fraction.is_between(c.total, b.total, a.total)
  }
}
