// Gathers what the report needs to know about one value as the trials go by, in little memory.
//
// A pilot run says what to look out for. If that turns out to be wrong, a tally says that it
// doesn't know, and never gives a wrong figure.
import cpu/simd512
import ./distribution { Distribution, Outcome, Percent }
import ./figures
import ./histogram { Counts }
import ./lanes { Lanes, width }
import ./luck { Trial }
import ./ranks { Cut, valid_among }
import ./summary { Percentile, Summary }
import ./timeline { Band }
import ./window { Window, lanes_where }

// A month in a table needs only a band, and an answer needs a whole summary.
pub type Detail = band | summary

const band_percents: [Percent; 5] = [5, 25, 50, 75, 95]

pub type Tally {
  totals: Totals = Totals {},
  watches: List<Watch>,
  outcomes: List<Outcome>? = none,  // while there are few enough to get a bar each
  edges: List<Edge> = [],           // all that the histogram might have

  // The valid results that it has been given.
  pub readonly numbers: ProofOnly<List<F64>> = proof_only([]),
}
  claim @totals.count == @numbers.size
  claim every x in @numbers { x.is_finite() }
  claim every watch in @watches { watch.window.stands_for(@numbers) }
  claim every edge in @edges { edge.stands_for(@numbers) }
  claim if @outcomes is some(outcomes) {
    are_numbers(outcomes) and every cut: Cut { cut.count_outcomes(outcomes) == cut.count(@numbers) }
  }

// A window without a percentile never narrows.
type Watch { percent: Percent?, window: Window }
type Edge { number: F64, count_below: Size = 0 }

spec fn Edge.stands_for(self, xs: [F64]) -> Bool { @count_below == ranks.before(@number).count(xs) }

type Totals {
  count: Size = 0,
  least: F64 = F64.infinity(),
  greatest: F64 = -F64.infinity(),
  sum: F64 = 0.0,
  error: F64 = 0.0,  // the most that rounding has moved the sum
}

fn Totals.add(edit self, more: Totals) {
  @count += more.count
  @least = min(@least, more.least)
  @greatest = max(@greatest, more.greatest)
  @sum += more.sum
  @error += more.error + F64.epsilon() * @sum.abs()
}

// Returns an empty tally. `pilot` has the valid ones among the first trials, which are this share
// of the run.
pub fn Tally.after_pilot(pilot: Distribution?, detail: Detail, share_done: F64) -> Tally {
  claim result.numbers.is_empty()

  ascending: [F64] = if pilot is some(valid) { valid.ascending } else { [] }
  percents: [Percent] = if detail == :band { band_percents } else { summary.shown_percents }
  var tally = Tally {
    watches: percents.map(percent => {
      (low_rank, high_rank) = window.likely_ranks(percent, ascending.size, share_done)
      low = ascending.get(low_rank - 1) else -F64.infinity()
      high = ascending.get(high_rank - 1) else F64.infinity()
      Watch { percent, window: Window.new(low, high, keeps_trials: detail == :summary) }
    }),
  }

  if detail == :summary { tally.prepare_histogram(ascending) }
  tally
}

fn Tally.prepare_histogram(edit self, pilot: [F64]) {
  proved require @numbers.is_empty()

  claim @numbers.is_empty()

  @outcomes = []
  usual = @window_for(1).high.number
  if usual < @window_for(99).low.number {
    edges = @possible_edges(pilot[0], pilot[pilot.size - 1])
    @edges = edges.map(number => Edge { number })
  } else if usual.is_finite() {
    // Nearly every trial is the same, so the edges may depend on the very last. Keep the others.
    for (low, high) in [(-F64.infinity(), usual), (usual, F64.infinity())] {
      @watches.push(Watch { percent: none, window: Window.new(low, high, keeps_trials: true) })
    }
  }
}

fn Tally.window_for(self, percent: Percent) -> read Window {
  @watches.first_where(watch => watch.percent == percent)?.window else panic("it's watched")
}

fn Tally.possible_edges(self, least: F64, greatest: F64) -> List<F64> {
  (p1, p99) = (@window_for(1), @window_for(99))
  histogram.possible_edges(
    (max(p1.low.number, least), p1.high.number),
    (p99.low.number, min(p99.high.number, greatest)),
  )
}

// An empty tally that can be appended to this one.
pub fn Tally.blank(self) -> Tally {
  claim result.numbers.is_empty()

  Tally {
    watches: @watches.map(watch => Watch { percent: watch.percent, window: watch.window.blank() }),
    outcomes: if @outcomes is none { none } else { [] },
    edges: @edges.map(edge => Edge { number: edge.number }),
  }
}

// How many valid trials it has.
pub fn Tally.count(self) -> Size {
  claim result == @numbers.size

  @totals.count
}

// Adds the valid trials in the row's first `count` lanes, and returns whether they all were.
pub simd fn Tally.add_row(edit self, row: Lanes, first_trial: Trial, count: Size) -> Bool {
  require count <= width

  claim identical(@numbers, old @numbers + valid_among(row[..count]))
  claim if result {
    every x in row[..count] { x.is_finite() }
  }

  simd512.enable()
  whole = totals_of(row)
  if count == width and whole.sum.is_finite() {
    prove identical(valid_among(row[..count]), row[..])
    @sift(row, first_trial, whole, proof_only(valid_among(row[..count])))
    return true
  }

  var cleaned = [F64.nan(); width], valid = Totals {}
  for lane, x in row[..count] {
    invariant valid.count == valid_among(row[..lane]).size
    invariant every later in lane..width { cleaned[later].is_nan() }
    invariant holds_just(cleaned, valid_among(row[..lane]))

    if not x.is_finite() { continue }
    cleaned[lane] = x
    valid.add(Totals { count: 1, least: x, greatest: x, sum: x })
  }

  @sift(cleaned, first_trial, valid, proof_only(valid_among(row[..count])))
  valid.count == count
}

inline fn totals_of(row: Lanes) -> Totals {
  claim result.count == width

  // An invalid lane can't hide in the sum.
  claim if result.sum.is_finite() {
    every lane in 0..width { row[lane].is_finite() }
  }

  var sums = [0.0; 8], lows = [F64.infinity(); 8], highs = [-F64.infinity(); 8]
  for v in 0..width / 8 {
    invariant every lane in 0..v * 8 { row[lane].is_finite() or not sums[lane % 8].is_finite() }

    for k in 0..8 {
      x = row[v * 8 + k]
      sums[k] += x
      lows[k] = if x < lows[k] { x } else { lows[k] }
      highs[k] = if x > highs[k] { x } else { highs[k] }
    }
  }

  var totals = Totals { count: width }
  for k in 0..8 {
    invariant every done in 0..k { sums[done].is_finite() or not totals.sum.is_finite() }

    totals.sum += sums[k]
    totals.least = if lows[k] < totals.least { lows[k] } else { totals.least }
    totals.greatest = if highs[k] > totals.greatest { highs[k] } else { totals.greatest }
  }

  // No lane goes through more additions than this.
  additions = width / 8 + 8
  totals.error =
    F64(additions * width) * F64.epsilon() * max(totals.least.abs(), totals.greatest.abs())
  totals
}

// The row has these numbers, and its other lanes are NaNs.
spec fn holds_just(row: Lanes, valid: [F64]) -> Bool {
  every cut: Cut { cut.count(row) == cut.count(valid) }
}

inline fn Tally.sift(
  edit self,
  row: Lanes,
  first_trial: Trial,
  totals: Totals,
  valid: ProofOnly<List<F64>>,
) {
  proved require holds_just(row, valid), totals.count == valid.size
  proved require every x in valid { x.is_finite() }

  claim identical(@numbers, old @numbers + valid)

  spec all = @numbers + valid
  @totals.add(totals)
  for edit watch in @watches { watch.window.add_row(row, first_trial) }

  for edit edge in @edges { edge.count_below += lanes_below(row, edge.number) }

  for part in 0..width / 64 {
    invariant if @outcomes is some(outcomes) {
      are_numbers(outcomes) and every cut: Cut {
        cut.count_outcomes(outcomes) == cut.count(@numbers) + cut.count(row[..part * 64])
      }
    }

    if @outcomes is not none { add_64_outcomes(edit @outcomes, row, part * 64, first_trial) }
  }

  @numbers = proof_only(all)
}

inline fn lanes_below(row: Lanes, number: F64) -> Int {
  claim result == ranks.before(number).count(row)

  var count = 0
  for part in 0..width / 64 {
    invariant count == ranks.before(number).count(row[..part * 64])

    below = lanes_where(row, part * 64, x => x < number)
    proof ranks.no_lanes(ranks.before(number), row, part * 64)
    proof ranks.by_masks(ranks.before(number), row, part * 64, below, 0)
    count += below.count_ones()
  }

  count
}

spec fn are_numbers(outcomes: [Outcome]) -> Bool {
  every outcome in outcomes { not outcome.number.is_nan() }
}

// Unless it has given up, the list has gained this many trials within the cut.
spec fn has_gained(now: List<Outcome>?, earlier: List<Outcome>?, cut: Cut, count: Int) -> Bool {
  outcomes = now else return true
  earlier is some(had) and cut.count_outcomes(outcomes) == cut.count_outcomes(had) + count
}

inline fn add_64_outcomes(
  edit outcomes: List<Outcome>?,
  row: Lanes,
  start: Int,
  first_trial: Trial,
) {
  require 0 <= start <= width - 64
  proved require if outcomes is some(list) { are_numbers(list) }

  claim if outcomes is some(list) { are_numbers(list) }
  claim every cut: Cut {
    has_gained(outcomes, old outcomes, cut, cut.count(row[..start + 64]) - cut.count(row[..start]))
  }

  var left = lanes_where(row, start, x => not x.is_nan())
  spec valid = left
  while left != 0 and outcomes is not none {
    invariant every k in 0..64 {
      if has_bit(left, k) { not row[start + k].is_nan() }
    }

    // Equal lanes leave the mask together.
    invariant every j in 0..64 {
      every k in 0..64 {
        if has_bit(left, j) and row[start + j] == row[start + k] { has_bit(left, k) }
      }
    }

    invariant every cut: Cut {
      has_gained(
        outcomes,
        old outcomes,
        cut,
        cut.count_masked(row, start, valid) - cut.count_masked(row, start, left),
      )
    }

    spec earlier = left
    lane = start + left.trailing_zeros()
    number = row[lane]
    prove has_bit(left, left.trailing_zeros())
    same = lanes_where(row, start, x => x == number)
    add_outcome(edit outcomes, Outcome {
      number,
      count: same.count_ones(),
      first_trial: first_trial + lane,
    })

    left &= ~same

    prove every cut: Cut {
      cut.count_masked(row, start, earlier)
        == cut.count_masked(row, start, left) + cut.count_copies(number, same.count_ones())
    } by {
      ranks.without_lanes(cut, row, start, earlier, same, number)
    }
  }
}

// Gives up on the list once it has too many for a bar each.
fn add_outcome(edit outcomes: List<Outcome>?, outcome: Outcome) {
  proved require not outcome.number.is_nan(), if outcomes is some(list) { are_numbers(list) }

  claim if outcomes is some(list) { are_numbers(list) }
  claim every cut: Cut {
    has_gained(outcomes, old outcomes, cut, cut.count_copies(outcome.number, outcome.count))
  }

  edit list = outcomes else return
  if list.find_where(each => each.number == outcome.number) is some(same) {
    list[same].add(outcome)
  } else if list.size < histogram.max_bins {
    list.push(outcome)
  } else {
    outcomes = none
  }
}

// `later` began as a blank of this tally, and has the next trials.
pub fn Tally.append(edit self, later: Tally) {
  require later.edges.size == @edges.size
  require every i in 0..@edges.size { later.edges[i].number == @edges[i].number }

  claim identical(@numbers, old @numbers + later.numbers)

  spec all = @numbers + later.numbers

  @totals.add(later.totals)
  for i, edit watch in @watches { watch.window.append(later.watches[i].window) }

  for i, edit edge in @edges {
    invariant every j, each in @edges {
      if j < i { each.stands_for(all) } else { identical(each, (old @edges)[j]) }
    }

    edge.count_below += later.edges[i].count_below
  }

  if later.outcomes is some(more) {
    for i, outcome in more {
      invariant every cut: Cut {
        has_gained(@outcomes, old @outcomes, cut, cut.count_outcomes(more[..i]))
      }

      add_outcome(edit @outcomes, outcome)
    }
  } else {
    @outcomes = none
  }

  @numbers = proof_only(all)
}

// Lets go of what the rest of the run is very unlikely to need.
pub fn Tally.narrow(edit self, share_done: F64) {
  claim identical(@numbers, old @numbers)

  for edit watch in @watches {
    percent = watch.percent else continue
    (low_rank, high_rank) = window.likely_ranks(percent, @totals.count, share_done)
    watch.window.narrow(low_rank, high_rank)
  }

  if @edges.is_empty() { return }
  possible = @possible_edges(@totals.least, @totals.greatest)
  @edges.retain(edge => possible.has(edge.number))
}

// Each answer below is none if the tally doesn't know it, or has no valid trials.

pub fn Tally.band(self) -> Band? {
  claim if result is some(band) { band.is_true_of(@numbers) }

  if @totals.count == 0 { return none }
  var band = Band {
    p5: try @percentile(5),
    p25: try @percentile(25),
    p50: try @percentile(50),
    p75: try @percentile(75),
    p95: try @percentile(95),
    mean: 0.0,
  }

  band.mean = try @totals.mean_to(band.digits())
  band
}

pub fn Tally.summary(self) -> Summary? {
  claim if result is some(found) {
    found.is_true_of(@numbers) and found.counts.divides(@numbers)
  }

  if @totals.count == 0 { return none }
  var percentiles = List<Percentile>()
  for percent in summary.shown_percents {
    number = try @percentile(percent)
    trial = try @window_for(percent).first_trial_with(number)
    percentiles.push(Percentile { percent, number, trial })
  }

  counts = try @counts(percentiles[0].number, percentiles[percentiles.size - 1].number)
  (least, greatest) = (@totals.least, @totals.greatest)
  var found = Summary { least, greatest, mean: @totals.mean(), percentiles, counts }

  // Odds are shown without a mean.
  if not found.is_yes_or_no() { found.mean = try @totals.mean_to(found.digits()) }
  found
}

fn Tally.percentile(self, percent: Percent) -> F64? {
  require @totals.count > 0

  claim if result is some(number) { ranks.is_percentile(@numbers, percent, number) }

  @window_for(percent).number_with_rank(distribution.rank(percent, @totals.count))
}

fn Tally.counts(self, p1: F64, p99: F64) -> Counts? {
  claim if result is some(counts) { counts.total() == @numbers.size and counts.divides(@numbers) }

  if @outcomes is some(outcomes) {
    spec everything = ranks.through(F64.infinity())
    prove everything.count(@numbers) == @numbers.size
    return :each_value(outcomes.sorted_by(each => each.number))
  }

  edges = histogram.edges_for(@totals.least, p1, p99, @totals.greatest)
  var counts = List<Size>(), so_far = 0
  for i, edge in edges {
    invariant counts.size == i and counts.sum() == so_far
    invariant every done in 0..i {
      counts[..done + 1].sum() == ranks.before(edges[done]).count(@numbers)
    }

    below = try @count_below(edge)
    counts.push(below - so_far)
    so_far = below
  }

  counts.push(@totals.count - so_far)
  :between(edges, counts)
}

fn Tally.count_below(self, number: F64) -> Size? {
  claim if result is some(count) { count == ranks.before(number).count(@numbers) }

  @edges.first_where(edge => edge.number == number)?.count_below
    else @watches.filter_map(watch => watch.window.count_below(number)).first()
}

fn Totals.mean(self) -> F64 { @sum / F64(@count) }

// The report's mean is a distribution's, which adds the numbers exactly, so its last bits differ
// from this one's. Returns a mean that's written just as that one is, if rounding can't have made a
// difference to so many digits.
fn Totals.mean_to(self, digits: figures.Digits) -> F64? {
  if @least == @greatest { return @least }

  // The second term is for rounding the two means themselves, and the last for what underflows.
  error = @error / F64(@count) + 4.0 * F64.epsilon() * @mean().abs() + 1e-300
  (low, high) = (@mean() - error, @mean() + error)
  if not (low.is_finite() and high.is_finite()) { return none }
  if figures.rounded(low, digits) == figures.rounded(high, digits) { @mean() } else { none }
}
