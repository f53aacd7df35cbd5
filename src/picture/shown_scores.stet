// Rounds a score for the picture. The table has its scores in full.
import decimal
import ../scores { Score, Total }

// Three decimal places, or as many as `strong` has, or as it takes to keep a weak score from
// rounding up to `strong`.
pub fn shown_score(score: Score, strong: Score) -> Text {
  var places: decimal.Places = Total.places, unit = 1
  while places > 3 and strong.units % (10 * unit) == 0 {
    coarser = Total(score).div(10 * unit, :half_even).units
    if score < strong and coarser >= strong.units / (10 * unit) { break }
    places -= 1
    unit *= 10
  }

  decimal.text(Total(score).div(unit, :half_even).units, places)
}
