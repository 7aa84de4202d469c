// Decides which measure each answer's inputs are ranked by.
//
// It's the 90% range, unless the answer's own figures show that this would say too little, or the
// finished ranking shows that it would mislead. Then it's the standard deviation.
import ./gauge { Measure }
import ./histogram
import ./passes
import ./ranking { Gain, Ranking }
import ./steps { Steps }
import ./summary { Summary }

// The 90% range says little about an answer with few values, and nothing about a rare event.
pub fn first_choice(answer: Summary, few: Size = histogram.max_bins) -> Measure {
  has_no_range = answer.percentile(5) == answer.percentile(95)
  if has_no_range or answer.has_values_at_most(few) { :deviation } else { :range }
}

// Guesses the first choice from a pilot run, so that a ranking can begin early. A wrong guess only
// costs time. A count tends to have more values in the whole run than in its first trials.
pub fn guess(pilot: Summary) -> Measure { first_choice(pilot, few: histogram.max_bins / 2) }

// With a risk just over 5%, the 90% range ends among the smallest losses, and pinning their size
// widens it. With one very near 5%, the range can't be measured.
fn range_misleads(gains: [Gain], is_near_a_jump: Bool) -> Bool {
  claim result or every gain in gains { gain.percent() > -10.0 }

  is_near_a_jump or not gains.all(gain => gain.percent() > -10.0)
}

// A finished ranking, with the greatest gain first.
pub type Ranked { pub readonly measure: Measure, pub readonly gains: List<Gain> }
  // No report shows the 90% range as widened by 10% or more.
  claim @measure == :deviation or every gain in @gains { gain.percent() > -10.0 }

// Finishes the rankings, and returns what to show for each, if it can be measured. An answer whose
// range misleads is ranked again, by its standard deviation.
pub fn conclude(
  take rankings: List<Ranking>,
  steps: Steps,
  seed: u64,
  group_size: Size,
) -> List<Ranked?> {
  passes.finish(edit rankings, steps, seed, group_size)
  var shown: List<Ranked?> = List.filled(rankings.size, none)
  var again = List<Ranking>(), indexes = List<Size>()
  for index, first in rankings {
    gains = first.gains() else continue
    if first.measure == :range and range_misleads(gains, first.is_near_a_jump()) {
      again.push(Ranking.by_measure(steps, first.answer, :deviation, first.usual))
      indexes.push(index)
    } else {
      shown[index] = Ranked { measure: first.measure, gains }
    }
  }

  passes.finish(edit again, steps, seed, group_size)
  for i, index in indexes {
    gains = again[i].gains() else continue
    shown[index] = Ranked { measure: :deviation, gains }
  }

  shown
}
