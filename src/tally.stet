// Gathers what the report needs to know about one value as the trials go by, in little memory.
//
// A pilot run says what to look out for. If that turns out to be wrong, a tally says that it
// doesn't know, and never gives a wrong figure.
import cpu/simd512
import ./distribution { Distribution, Outcome, Percent }
import ./figures
import ./histogram { Counts }
import ./lanes { Lanes, width }
import ./luck { Trial }
import ./summary { Percentile, Summary }
import ./timeline { Band }
import ./window { Window, lanes_where }

// A month in a table needs only a band, and an answer needs a whole summary.
pub type Detail = band | summary

const band_percents: [Percent; 5] = [5, 25, 50, 75, 95]

pub type Tally {
  totals: Totals = Totals {},
  watches: List<Watch>,
  outcomes: List<Outcome>? = none,  // while there are few enough to get a bar each
  edges: List<Edge> = [],           // all that the histogram might have
}

// A window without a percentile never narrows.
type Watch { percent: Percent?, window: Window }
type Edge { number: F64, count_below: Size = 0 }

type Totals {
  count: Size = 0,
  least: F64 = F64.infinity(),
  greatest: F64 = -F64.infinity(),
  sum: F64 = 0.0,
  additions: Size = 0,
}

fn Totals.add(edit self, more: Totals) {
  @count += more.count
  @least = min(@least, more.least)
  @greatest = max(@greatest, more.greatest)
  @sum += more.sum
  @additions += more.additions + 1
}

// Returns an empty tally. `pilot` has the valid ones among the first trials, which are this share
// of the run.
pub fn Tally.after_pilot(pilot: Distribution?, detail: Detail, share_done: F64) -> Tally {
  ascending: [F64] = if pilot is some(spread) { spread.ascending } else { [] }
  percents: [Percent] = if detail == :band { band_percents } else { summary.shown_percents }
  var tally = Tally {
    watches: percents.map(percent => {
      (low_rank, high_rank) = window.likely_ranks(percent, ascending.size, share_done)
      low = ascending.get(low_rank - 1) else -F64.infinity()
      high = ascending.get(high_rank - 1) else F64.infinity()
      Watch { percent, window: Window.new(low, high, keeps_trials: detail == :summary) }
    }),
  }

  if detail == :summary { tally.prepare_histogram(ascending) }
  tally
}

fn Tally.prepare_histogram(edit self, pilot: [F64]) {
  @outcomes = []
  usual = @window_for(1).high.number
  if usual < @window_for(99).low.number {
    edges = @possible_edges(pilot[0], pilot[pilot.size - 1])
    @edges = edges.map(number => Edge { number })
  } else if usual.is_finite() {
    // Nearly every trial is the same, so the edges may depend on the very last. Keep the others.
    for (low, high) in [(-F64.infinity(), usual), (usual, F64.infinity())] {
      @watches.push(Watch { percent: none, window: Window.new(low, high, keeps_trials: true) })
    }
  }
}

fn Tally.window_for(self, percent: Percent) -> read Window {
  @watches.first_where(watch => watch.percent == percent)?.window else panic("it's watched")
}

fn Tally.possible_edges(self, least: F64, greatest: F64) -> List<F64> {
  (p1, p99) = (@window_for(1), @window_for(99))
  histogram.possible_edges(
    (max(p1.low.number, least), p1.high.number),
    (p99.low.number, min(p99.high.number, greatest)),
  )
}

// An empty tally that can be appended to this one.
pub fn Tally.blank(self) -> Tally {
  Tally {
    watches: @watches.map(watch => Watch { percent: watch.percent, window: watch.window.blank() }),
    outcomes: if @outcomes is none { none } else { [] },
    edges: @edges.map(edge => Edge { number: edge.number }),
  }
}

// How many valid trials it has.
pub fn Tally.count(self) -> Size { @totals.count }

// Adds the valid trials in the row's first `count` lanes, and returns whether they all were.
pub simd fn Tally.add_row(edit self, row: Lanes, first_trial: Trial, count: Size) -> Bool {
  require count <= width

  simd512.enable()
  whole = totals_of(row)
  if count == width and whole.sum.is_finite() {
    @totals.add(whole)
    @sift(row, first_trial)
    return true
  }

  var cleaned = [F64.nan(); width], valid = Totals {}
  for lane, x in row[..count] {
    if not x.is_finite() { continue }
    cleaned[lane] = x
    valid.add(Totals { count: 1, least: x, greatest: x, sum: x })
  }

  @totals.add(Totals { ..valid, additions: 0 })
  @sift(cleaned, first_trial)
  valid.count == count
}

inline fn totals_of(row: Lanes) -> Totals {
  var sums = [0.0; 8], lows = [F64.infinity(); 8], highs = [-F64.infinity(); 8]
  for start in 0..width by 8 {
    for k in 0..8 {
      x = row[start + k]
      sums[k] += x
      lows[k] = if x < lows[k] { x } else { lows[k] }
      highs[k] = if x > highs[k] { x } else { highs[k] }
    }
  }

  var totals = Totals { count: width }
  for k in 0..8 {
    totals.sum += sums[k]
    totals.least = if lows[k] < totals.least { lows[k] } else { totals.least }
    totals.greatest = if highs[k] > totals.greatest { highs[k] } else { totals.greatest }
  }

  totals
}

// An invalid lane has to be a NaN.
inline fn Tally.sift(edit self, row: Lanes, first_trial: Trial) {
  for edit watch in @watches { watch.window.add_row(row, first_trial) }
  for start in 0..width by 64 {
    for edit edge in @edges {
      number = edge.number
      edge.count_below += lanes_where(row, start, x => x < number).count_ones()
    }

    if @outcomes is none { continue }
    var left = lanes_where(row, start, x => not x.is_nan())
    while left != 0 and @outcomes is not none {
      lane = start + left.trailing_zeros()
      number = row[lane]
      same = lanes_where(row, start, x => x == number)
      @add_outcome(Outcome { number, count: same.count_ones(), first_trial: first_trial + lane })
      left &= ~same
    }
  }
}

fn Tally.add_outcome(edit self, outcome: Outcome) {
  edit outcomes = @outcomes else return
  if edit outcomes.first_where(each => each.number == outcome.number) is some(same) {
    same.add(outcome)
  } else if outcomes.size < histogram.max_bins {
    outcomes.push(outcome)
  } else {
    @outcomes = none
  }
}

// `later` began as a blank of this tally, and has the next trials.
pub fn Tally.append(edit self, later: Tally) {
  @totals.add(later.totals)
  for i, edit watch in @watches { watch.window.append(later.watches[i].window) }
  for i, edit edge in @edges { edge.count_below += later.edges[i].count_below }
  if later.outcomes is some(outcomes) {
    for outcome in outcomes { @add_outcome(outcome) }
  } else {
    @outcomes = none
  }
}

// Lets go of what the rest of the run is very unlikely to need.
pub fn Tally.narrow(edit self, share_done: F64) {
  for edit watch in @watches {
    percent = watch.percent else continue
    (low_rank, high_rank) = window.likely_ranks(percent, @totals.count, share_done)
    watch.window.narrow(low_rank, high_rank)
  }

  if @edges.is_empty() { return }
  possible = @possible_edges(@totals.least, @totals.greatest)
  @edges.retain(edge => possible.has(edge.number))
}

// Each answer below is none if the tally doesn't know it, or has no valid trials.

pub fn Tally.band(self) -> Band? {
  if @totals.count == 0 { return none }
  var band = Band {
    p5: try @percentile(5),
    p25: try @percentile(25),
    p50: try @percentile(50),
    p75: try @percentile(75),
    p95: try @percentile(95),
    mean: 0.0,
  }

  band.mean = try @totals.mean_to(band.digits())
  band
}

pub fn Tally.summary(self) -> Summary? {
  if @totals.count == 0 { return none }
  var percentiles = List<Percentile>()
  for percent in summary.shown_percents {
    number = try @percentile(percent)
    trial = try @window_for(percent).first_trial_with(number)
    percentiles.push(Percentile { percent, number, trial })
  }

  counts = try @counts(percentiles[0].number, percentiles[percentiles.size - 1].number)
  (least, greatest) = (@totals.least, @totals.greatest)
  var found = Summary { least, greatest, mean: @totals.mean(), percentiles, counts }

  // Odds are shown without a mean.
  if not found.is_yes_or_no() { found.mean = try @totals.mean_to(found.digits()) }
  found
}

fn Tally.percentile(self, percent: Percent) -> F64? {
  require @totals.count > 0

  @window_for(percent).number_with_rank(distribution.rank(percent, @totals.count))
}

fn Tally.counts(self, p1: F64, p99: F64) -> Counts? {
  if @outcomes is some(outcomes) { return :each_value(outcomes.sorted_by(each => each.number)) }
  edges = histogram.edges_for(@totals.least, p1, p99, @totals.greatest)
  var counts = List<Size>(), so_far = 0
  for edge in edges {
    below = try @count_below(edge)
    counts.push(below - so_far)
    so_far = below
  }

  counts.push(@totals.count - so_far)
  :between(edges, counts)
}

fn Tally.count_below(self, number: F64) -> Size? {
  @edges.first_where(edge => edge.number == number)?.count_below
    else @watches.filter_map(watch => watch.window.count_below(number)).first()
}

fn Totals.mean(self) -> F64 { @sum / F64(@count) }

// The report's mean is a distribution's, which adds the numbers in ascending order, so its last
// bits differ from this one's. Returns a mean that's written just as that one is, if rounding can't
// have made a difference to so many digits.
fn Totals.mean_to(self, digits: figures.Digits) -> F64? {
  if @least == @greatest { return @least }

  // A distribution keeps 32 running sums. The last term is for what underflows.
  roundings = F64(@additions + @count / 32 + 2 * width)
  error = roundings * F64.epsilon() * max(@least.abs(), @greatest.abs()) + 1e-300
  (low, high) = (@mean() - error, @mean() + error)
  if not (low.is_finite() and high.is_finite()) { return none }
  if figures.rounded(low, digits) == figures.rounded(high, digits) { @mean() } else { none }
}
