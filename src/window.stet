// Finds a percentile exactly, without keeping every trial. The first trials say roughly where it
// will be, so only the numbers in a window around there are kept, and those below it are counted.
// The window narrows as the trials go on.
import masks
import ./distribution { Outcome, Percent }
import ./lanes { Lanes, width }
import ./luck { Trial }
import ./ranks { Cut, has_rank }

// Numbers that equal an end are only counted, since there may be very many.
pub type Window {
  pub readonly low: Outcome,
  pub readonly high: Outcome,
  below: Size = 0,
  inside: List<F64> = [],
  trials: List<Trial>?,  // of the numbers inside, if they're wanted
}
  claim @low.number <= @high.number
  claim every x in @inside { @low.number < x < @high.number }

// Between its ends, it says just what a list of all these numbers would.
pub spec fn Window.stands_for(self, xs: [F64]) -> Bool {
  every cut: Cut {
    if @covers(cut.number) { @count(cut) == cut.count(xs) }
  }
}

pub spec fn Window.covers(self, number: F64) -> Bool { @low.number <= number <= @high.number }

pub spec fn Window.count(self, cut: Cut) -> Int {
  opaque

  @below
    + cut.count_copies(@low.number, @low.count)
    + cut.count(@inside)
    + cut.count_copies(@high.number, @high.count)
}

pub spec fn Window.has_ends_of(self, other: Window) -> Bool {
  @low.number == other.low.number and @high.number == other.high.number
}

pub fn Window.new(low: F64, high: F64, keeps_trials: Bool) -> Window {
  require low <= high

  claim result.low.number == low and result.high.number == high
  claim every cut: Cut { result.count(cut) == 0 }

  Window {
    low: Outcome.unseen(low),
    high: Outcome.unseen(high),
    trials: if keeps_trials { [] } else { none },
  }
}

// The same window, with no trials in it.
pub fn Window.blank(self) -> Window {
  claim result.stands_for([])

  Window.new(@low.number, @high.number, @trials is not none)
}

// A percentile falls outside this many standard errors about once in two million times.
const standard_errors = 5.0

// Of `count` valid trials, which are this share of the whole run, returns the ranks between which
// the whole run's percentile should be. They may be below 1, or above `count`.
pub fn likely_ranks(percent: Percent, count: Size, share_done: F64) -> (Int, Int) {
  share = F64(percent) / 100.0
  error = (F64(count) * share * (1.0 - share) * (1.0 - share_done)).sqrt()

  // The extra ranks allow for rounding, and for the skew of a small count.
  margin = 6 + ((standard_errors * error).to_int() else panic("it's less than the count"))
  middle = percent * count / 100
  (middle - margin, middle + margin)
}

// A bit for each of 64 lanes, from `start` on.
pub inline fn lanes_where(row: Lanes, start: Int, holds: fn(F64) -> Bool) -> u64 {
  require 0 <= start <= width - 64

  masks.bitmask_x64(k => holds(row[start + k]))
}

// An invalid lane has to be a NaN.
pub inline fn Window.add_row(edit self, row: Lanes, first_trial: Trial) {
  claim @has_ends_of(old self)
  claim every cut: Cut {
    if @covers(cut.number) { @count(cut) == (old self).count(cut) + cut.count(row) }
  }

  for part in 0..width / 64 {
    invariant every cut: Cut {
      if @covers(cut.number) {
        @count(cut) == (old self).count(cut) + cut.count(row[..part * 64])
      }
    }

    @add_64_lanes(row, part * 64, first_trial)
  }
}

inline fn Window.add_64_lanes(edit self, row: Lanes, start: Int, first_trial: Trial) {
  require 0 <= start <= width - 64

  claim @has_ends_of(old self)
  claim every cut: Cut {
    if @covers(cut.number) {
      @count(cut) + cut.count(row[..start]) == (old self).count(cut) + cut.count(row[..start + 64])
    }
  }

  (low, high) = (@low.number, @high.number)
  below = lanes_where(row, start, x => x < low)
  @below += below.count_ones()
  var within = lanes_where(row, start, x => x <= high) & ~below
  spec all_within = within
  while within != 0 {
    invariant every k in 0..64 {
      if has_bit(within, k) { low <= row[start + k] <= high }
    }

    // The lanes that equal an end leave the mask together.
    invariant every j in 0..64 {
      every k in 0..64 {
        if has_bit(within, j) and row[start + j] == row[start + k] {
          has_bit(within, k) or low < row[start + k] < high
        }
      }
    }

    invariant every cut: Cut {
      @count(cut) + cut.count_masked(row, start, within)
        == (old self).count(cut) + below.count_ones() + cut.count_masked(row, start, all_within)
    }

    spec earlier = within
    lane = start + within.trailing_zeros()
    number = row[lane]
    prove has_bit(within, within.trailing_zeros())
    if low < number < high {
      @keep(number, first_trial + lane)
      within &= within - 1
      prove every k in 0..64 {
        has_bit(within, k) == (has_bit(earlier, k) and start + k != lane)
      }

      prove every cut: Cut {
        cut.count_masked(row, start, earlier)
          == cut.count_masked(row, start, within) + cut.count_copies(number, 1)
      } by {
        ranks.without_lowest_lane(cut, row, start, earlier)
      }
    } else {
      same = lanes_where(row, start, x => x == number)
      @add(Outcome { number, count: same.count_ones(), first_trial: first_trial + lane })
      within &= ~same
      prove every k in 0..64 {
        has_bit(within, k) == (has_bit(earlier, k) and not has_bit(same, k))
      }

      prove every cut: Cut {
        cut.count_masked(row, start, earlier)
          == cut.count_masked(row, start, within) + cut.count_copies(number, same.count_ones())
      } by {
        ranks.without_lanes(cut, row, start, earlier, same, number)
      }
    }
  }

  prove every cut: Cut {
    if @covers(cut.number) {
      @count(cut) + cut.count(row[..start]) == (old self).count(cut) + cut.count(row[..start + 64])
    }
  } by {
    ranks.no_lanes(cut, row, start)
    ranks.by_masks(cut, row, start, below, all_within)
  }
}

inline fn Window.keep(edit self, number: F64, trial: Trial) {
  proved require @low.number < number < @high.number

  claim every cut: Cut {
    @count(cut) == (old self).count(cut) + cut.count_copies(number, 1)
  }

  @inside.push(number)
  if edit @trials is some(trials) { trials.push(trial) }
}

inline fn Window.add(edit self, outcome: Outcome) {
  proved require not (@low.number < outcome.number < @high.number)

  claim @has_ends_of(old self) and identical(@inside, old @inside)
  claim every cut: Cut {
    if @covers(cut.number) or @covers(outcome.number) {
      @count(cut) == (old self).count(cut) + cut.count_copies(outcome.number, outcome.count)
    }
  }

  if outcome.number < @low.number {
    @below += outcome.count
  } else if outcome.number == @low.number {
    @low.add(outcome)
  } else if outcome.number == @high.number {
    @high.add(outcome)
  }
}

pub fn Window.append(edit self, later: Window) {
  require later.low.number == @low.number, later.high.number == @high.number

  claim @has_ends_of(old self) and @has_ends_of(later)
  claim every cut: Cut { @count(cut) == (old self).count(cut) + later.count(cut) }

  @below += later.below
  @low.add(later.low)
  @high.add(later.high)
  @inside.extend(later.inside)
  if edit @trials is some(trials) and later.trials is some(more) { trials.extend(more) }
}

// Moves each end in to the number that has that rank, if it's in the window.
pub fn Window.narrow(edit self, low_rank: Int, high_rank: Int) {
  require low_rank <= high_rank

  claim (old self).covers(@low.number) and (old self).covers(@high.number)
  claim every cut: Cut {
    if @covers(cut.number) { @count(cut) == (old self).count(cut) }
  }

  ascending = @sorted_inside()
  low = @number_at(low_rank, ascending) else @low.number
  high = @number_at(high_rank, ascending) else @high.number

  var outside = Window.new(low, high, keeps_trials: false), kept = 0
  outside.add(@low)
  outside.add(@high)
  spec of_ends = outside
  for i in 0..@inside.size {
    invariant 0 <= kept <= i and @inside.size == old @inside.size
    invariant every later in i..@inside.size { identical(@inside[later], (old @inside)[later]) }
    invariant every x in @inside[..kept] { low < x < high }
    invariant outside.has_ends_of(of_ends) and outside.inside.is_empty()
    invariant every cut: Cut {
      if outside.covers(cut.number) {
        outside.count(cut) + cut.count(@inside[..kept])
          == of_ends.count(cut) + cut.count((old @inside)[..i])
      }
    }

    number = @inside[i]
    first_trial = if @trials is some(trials) { trials[i] } else { 1 }
    if low < number < high {
      @inside[kept] = number
      if edit @trials is some(trials) { trials[kept] = first_trial }
      kept += 1
    } else {
      outside.add(Outcome { number, count: 1, first_trial })
    }
  }

  @inside.truncate(kept)
  @inside.shrink_to_fit()
  if edit @trials is some(trials) { trials.truncate(kept) }
  (@below, @low, @high) = (@below + outside.below, outside.low, outside.high)
}

// Returns the number with this rank among the valid trials, or none if that's outside the window.
pub fn Window.number_with_rank(self, rank: Int) -> F64? {
  claim if result is some(number) {
    @covers(number) and @count(ranks.before(number)) < rank <= @count(ranks.through(number))
  }

  @number_at(rank, @sorted_inside())
}

spec fn Window.is_sorted_inside(self, ascending: [F64]) -> Bool {
  ascending.size == @inside.size and every i, x in ascending {
    @low.number < x < @high.number and has_rank(@inside, x, i + 1)
  }
}

fn Window.sorted_inside(self) -> List<F64> {
  claim @is_sorted_inside(result)

  var ascending = copy @inside
  ranks.sort(edit ascending)
  ascending
}

fn Window.number_at(self, rank: Int, ascending: [F64]) -> F64? {
  proved require @is_sorted_inside(ascending)

  claim if result is some(number) {
    @covers(number) and @count(ranks.before(number)) < rank <= @count(ranks.through(number))
  }

  index = rank - 1 - @below - @low.count
  if index < -@low.count or index >= ascending.size + @high.count { return none }
  if index < 0 { @low.number } else { ascending.get(index) else @high.number }
}

pub fn Window.first_trial_with(self, number: F64) -> Trial? {
  if number == @low.number { return @low.first_trial }
  if number == @high.number { return @high.first_trial }
  (try @trials)[try @inside.find(number)]
}

// Returns none if the edge is outside the window.
pub fn Window.count_below(self, edge: F64) -> Size? {
  claim if result is some(count) { @covers(edge) and count == @count(ranks.before(edge)) }

  if not (@low.number <= edge <= @high.number) { return none }
  @below + (if @low.number < edge { @low.count } else { 0 }) + @inside.count(x => x < edge)
}
