// Sorts a distribution into bins with round edges, and draws them as text.
import unicode
import ./distribution { Distribution, Outcome }
import ./figures
import ./ranks

pub const max_bins = 20
const longest_bar = 40

// How the valid trials fall. Both lists are in ascending order.
pub type Counts = each_value(List<Outcome>) | between(edges: List<F64>, counts: List<Size>)

pub spec fn Counts.total(self) -> Int {
  match self {
    :each_value(outcomes) => outcomes.sum(outcome => outcome.count)
    :between(_, counts) => counts.sum()
  }
}

// The bars below any edge, or any value, count just the numbers that are below it.
pub spec fn Counts.divides(self, valid: [F64]) -> Bool {
  match self {
    :each_value(outcomes) => every cut: ranks.Cut {
      cut.count_outcomes(outcomes) == cut.count(valid)
    }
    :between(edges, counts) => counts.size == edges.size + 1
      and every i, edge in edges { counts[..i + 1].sum() == ranks.before(edge).count(valid) }
  }
}

// `results` has the same numbers as `valid`, and those of the invalid trials, in trial order.
pub fn Counts.of(valid: Distribution, results: [F64]) -> Counts {
  claim result.total() == valid.ascending.size

  if each_value(valid, results) is some(outcomes) { return :each_value(outcomes) }
  edges = edges_for(valid.least(), valid.percentile(1), valid.percentile(99), valid.greatest())
  :between(edges, counts_between(valid.ascending, edges))
}

data Bin { label: Text, count: Size }

pub fn draw(counts: Counts, limits: [F64] = []) -> Text {
  bins = bins_for(counts, limits)
  total = bins.sum(bin => bin.count)
  tallest = bins.map(bin => bin.count).max() else panic("a distribution isn't empty")
  rows: List<List<Text>> = bins.map(bin => {
    [bin.label, figures.share(bin.count, total), bar(F64(bin.count) / F64(tallest))]
  })

  unicode.format_table(rows, [:right, :right])
}

const eighths = ["", "▏", "▎", "▍", "▌", "▋", "▊", "▉"]

// Anything above zero gets at least a sliver.
pub fn bar(fullness: F64) -> Text {
  length = (fullness * F64(longest_bar * 8)).ceil().to_int_clamped(0, longest_bar * 8)
  "█".repeat(length / 8) + eighths[length % 8]
}

fn bins_for(counts: Counts, limits: [F64] = []) -> List<Bin> {
  match counts {
    :each_value(outcomes) => bin_for_each_value(outcomes, limits)
    :between(edges, between) => bins_between(edges, between)
  }
}

// The outermost trials go in open bins at the ends, so that they don't squeeze the rest.
pub fn edges_for(least: F64, p1: F64, p99: F64, greatest: F64) -> List<F64> {
  (low, high) = if p1 == p99 { (least, greatest) } else { (p1, p99) }
  var edges = if has_ratio_edges(low, high) {
    ratio_edges(low, high, decades_of(low, high))
  } else {
    BinWidth.to_cover(min(high - low, F64.max_value())).edges(low, high)
  }

  edges.retain(edge => edge.is_finite())
  edges.dedup()
  edges
}

fn has_ratio_edges(low: F64, high: F64) -> Bool { low > 0.0 and high / low > 50.0 }

// Guesses every edge that a histogram might have, given the least and the most that its 1st and its
// 99th percentiles might be.
pub fn possible_edges(p1: (F64, F64), p99: (F64, F64)) -> List<F64> {
  if not (p1.0 <= p1.1 < p99.0 <= p99.1 and (p99.1 - p1.0).is_finite()) { return [] }
  var edges = List<F64>()
  if not (p1.0 > 0.0 and has_ratio_edges(p1.1, p99.0)) {
    // Each width of bin suits spans that differ by a factor of two or more. There are three widths
    // to a decade, and only the widest few decades are worth counting for.
    var span = p99.1 - p1.0
    for _ in 0..12 {
      bin_width = BinWidth.to_cover(span)
      widest = F64(max_bins) * bin_width.size()
      edges += bin_width.edges(max(p1.0, p99.0 - widest), min(p99.1, p1.1 + widest))
      span = max(span / 1.9, p99.0 - p1.1)
    }
  }

  // Ratio edges are nearly always among those of a narrower or a wider range.
  lowest = if p1.0 > 0.0 { p1.0 } else { p1.1 / 1000.0 }
  if has_ratio_edges(lowest, p99.1) {
    for (low, high) in [(p1.1, p99.0), (lowest, p99.0), (lowest, p99.1)] {
      edges += ratio_edges(lowest, p99.1, decades_of(low, high))
    }
  }

  edges.sort()
  edges.dedup()
  edges
}

fn bins_between(edges: [F64], counts: [Size]) -> List<Bin> {
  labels = edges.map(edge => figures.rounded(edge, 17))
  width = labels.map(label => label.size).max() else panic("an edge at one end is finite")
  var bins = List<Bin>()
  for i, count in counts {
    if i == 0 {
      if count > 0 {
        bins.push(Bin { label: "below {labels[0].pad_start(width)}", count })
      }
    } else if i == edges.size {
      if count > 0 {
        bins.push(Bin { label: "from {labels[i - 1].pad_start(width)}", count })
      }
    } else {
      bins.push(Bin { label: "{labels[i - 1]} to {labels[i].pad_start(width)}", count })
    }
  }

  bins
}

fn bin_for_each_value(outcomes: [Outcome], limits: [F64]) -> List<Bin> {
  (least, greatest) = (outcomes[0].number, outcomes[outcomes.size - 1].number)
  digits = max(figures.digits_to_tell_apart(least, greatest), 6)
  outcomes.map(each => {
    Bin { label: own_label(each.number, outcomes, digits, limits), count: each.count }
  })
}

// Adds digits until no other outcome would be written the same way.
fn own_label(number: F64, outcomes: [Outcome], fewest: figures.Digits, limits: [F64]) -> Text {
  for digits in fewest..=17 {
    label = figures.rounded(number, digits, limits)
    if outcomes.count(each => figures.rounded(each.number, digits, limits) == label) == 1 {
      return label
    }
  }

  panic("17 digits tell any two floats apart")
}

// Returns none if there are too many different values.
fn each_value(valid: Distribution, results: [F64]) -> List<Outcome>? {
  claim if result is some(outcomes) {
    outcomes.sum(outcome => outcome.count) == valid.ascending.size
  }

  var runs = List<(F64, Size)>(), rest = valid.ascending[..]
  while rest.first() is some(number) {
    invariant runs.sum(run => run.1) + rest.size == valid.ascending.size

    if runs.size == max_bins { return none }
    count = rest.partition_point(x => x <= number)
    runs.push((number, count))
    rest = rest[count..]
  }

  runs.map(((number, count)) => {
    Outcome { number, count, first_trial: distribution.first_trial_with(results, number) }
  })
}

// Counts the numbers below the first edge, from each edge up to the next, and from the last on.
fn counts_between(ascending: [F64], edges: [F64]) -> List<Size> {
  claim result.size == edges.size + 1
  claim result.sum() == ascending.size

  var counts = List<Size>(), rest = ascending
  for i, edge in edges {
    invariant counts.size == i and counts.sum() + rest.size == ascending.size

    count = rest.partition_point(x => x < edge)
    counts.push(count)
    rest = rest[count..]
  }

  counts.push(rest.size)
  counts
}

// Even edges are multiples of 1, 2 or 5 times a power of ten.
type BinWidth { multiple: Int, exponent: Int }

fn BinWidth.to_cover(span: F64) -> BinWidth {
  exponent = max(whole(span.log10().floor()) - 1, least_exponent)
  units = span / F64.from_decimal(1, exponent)
  multiple = if units <= F64(max_bins) { 1 } else if units <= F64(2 * max_bins) { 2 } else { 5 }
  BinWidth { multiple, exponent }
}

fn BinWidth.size(self) -> F64 { F64.from_decimal(@multiple, @exponent) }

fn BinWidth.edges(self, low: F64, high: F64) -> List<F64> {
  var edges = List<F64>()
  for i in whole((low / @size()).floor())..=whole((high / @size()).floor()) + 1 {
    edges.push(F64.from_decimal(i * @multiple, @exponent))
  }

  edges
}

// The least power of ten that an F64 can hold.
const least_exponent = -323

fn decades_of(low: F64, high: F64) -> Int {
  whole(high.log10().floor()) + 1 - whole(low.log10().floor())
}

// For an answer that spans orders of magnitude, each edge is a fixed multiple of the last. The
// more `decades` there are, the larger it is.
fn ratio_edges(low: F64, high: F64, decades: Int) -> List<F64> {
  first = whole(low.log10().floor())
  tenths: List<Int> = if decades <= 4 {
    [10, 16, 25, 40, 63]
  } else if decades <= 10 {
    [10, 32]
  } else {
    [10]
  }

  stride = decades.ceil_div(max_bins)

  var edges = List<F64>()
  for decade in 0..=decades_of(low, high).ceil_div(stride) {
    for tenth in tenths {
      edges.push(F64.from_decimal(tenth, first + decade * stride - 1))
    }
  }

  // Keep just one edge beyond each end.
  start = max(edges.partition_point(edge => edge <= low) - 1, 0)
  end = min(edges.partition_point(edge => edge <= high) + 1, edges.size)
  copy edges[start..end]
}

fn whole(x: F64) -> Int {
  x.to_int() else panic("an F64 has few enough digits and decades")
}
