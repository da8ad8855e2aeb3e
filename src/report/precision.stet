// Chooses how many decimal places the totals are shown to.
import ../ranking { Standing }

spec fn shows_every_difference(standings: [Standing], places: Size) -> Bool {
  every at in 1..standings.size {
    above = standings[at - 1].score.total
    below = standings[at].score.total
    if below.exact().is_below(above.exact()) { above.rounded(places) != below.rounded(places) }
  }
}

// Returns two decimal places, or as many as it takes for different totals to look different.
pub fn places_to_show(standings: [Standing]) -> Size {
  claim result >= 2 and shows_every_difference(standings, result)

  var places: Size = 2
  while hides_a_difference(standings, places) {
    // Each try rounds the totals afresh, so thousands of places can't be tried one at a time.
    places += max(1, places / 10)
  }

  places
}

fn hides_a_difference(standings: [Standing], places: Size) -> Bool {
  claim result or shows_every_difference(standings, places)

  for at in 1..standings.size {
    above = standings[at - 1].score.total
    below = standings[at].score.total
    if above.compare(below) != 0 and above.rounded(places) == below.rounded(places) { return true }
  }

  false
}
