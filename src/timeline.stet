// Summarizes a monthly answer as a table, with a line for each month and a sketch of its range.
import unicode
import ./distribution { Distribution }
import ./figures
import ./ranks { is_percentile }
import ./sample { Cause }

// All that's kept of a month's trials. It has no band if none of them was valid.
pub data Month { number: Int, band: Band?, causes: List<Cause>, limits: List<F64> = [] }

pub data Band { p5: F64, p25: F64, p50: F64, p75: F64, p95: F64, mean: F64 }

pub spec fn Band.is_true_of(self, valid: [F64]) -> Bool {
  is_percentile(valid, 5, @p5)
    and is_percentile(valid, 25, @p25)
    and is_percentile(valid, 50, @p50)
    and is_percentile(valid, 75, @p75)
    and is_percentile(valid, 95, @p95)
}

// Returns none if there are no numbers.
pub fn Band.of(take numbers: List<F64>) -> Band? {
  claim (result is none) == (old numbers).is_empty()
  claim if result is some(band) and every x in old numbers { x.is_finite() } {
    band.is_true_of(old numbers)
  }

  valid = try Distribution.of(numbers)
  Band {
    p5: valid.percentile(5),
    p25: valid.percentile(25),
    p50: valid.percentile(50),
    p75: valid.percentile(75),
    p95: valid.percentile(95),
    mean: valid.mean(),
  }
}

// How many significant digits its figures are shown to.
pub fn Band.digits(self) -> figures.Digits {
  if @p5 < @p95 { figures.digits_to_tell_apart(@p5, @p95) } else { 6 }
}

pub fn draw(months: [Month]) -> Text {
  bands = months.filter_map(month => month.band)
  scale = Scale.of(bands)
  has_invalid = months.any(month => not month.causes.is_empty())

  var rows: List<List<Text>> = [["month", "5%", "50%", "95%", "mean"]]
  if has_invalid { rows[0].push("invalid") }
  for month in months {
    var row: List<Text> = ["{month.number}"]
    row += if month.band is some(band) { band.figures(month.limits) } else { ["-", "-", "-", "-"] }
    if has_invalid {
      row.push(month.causes.sum(cause => cause.count).with_commas())
    }

    if month.band is some(band) { row.push(scale.sketch(band)) }
    rows.push(row)
  }

  unicode.format_table(rows, List.filled(rows[0].size, unicode.Align.right))
}

fn Band.figures(self, limits: [F64]) -> List<Text> {
  [@p5, @p50, @p95, @mean].map(x => figures.rounded(x, @digits(), limits))
}

const sketch_width = 36

// All the months are drawn on one scale. Its ends are halved, so that their gap can't overflow.
type Scale { half_low: F64, half_high: F64 }

fn Scale.of(bands: [Band]) -> Scale {
  var scale = Scale { half_low: F64.infinity(), half_high: -F64.infinity() }
  for band in bands {
    scale.half_low = min(scale.half_low, band.p5 / 2.0)
    scale.half_high = max(scale.half_high, band.p95 / 2.0)
  }

  scale
}

fn Scale.column(self, x: F64) -> Int {
  if @half_low == @half_high { return 0 }
  along = (x / 2.0 - @half_low) / (@half_high - @half_low)
  (along * F64(sketch_width)).to_int_clamped(0, sketch_width - 1)
}

// A thin line covers 90% of the trials, a thick one covers half, and the dot is the median.
fn Scale.sketch(self, band: Band) -> Text {
  var text = " ".repeat(@column(band.p5))
  for at in @column(band.p5)..=@column(band.p95) {
    is_thick = @column(band.p25) <= at <= @column(band.p75)
    text.add(if at == @column(band.p50) { "●" } else if is_thick { "━" } else { "─" })
  }

  text
}
