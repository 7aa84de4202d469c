// Finds a percentile exactly, without keeping every trial. The first trials say roughly where it
// will be, so only the numbers in a window around there are kept, and those below it are counted.
// The window narrows as the trials go on.
import masks
import sorted/numbers
import ./distribution { Outcome, Percent }
import ./lanes { Lanes, width }
import ./luck { Trial }

// Numbers that equal an end are only counted, since there may be very many.
pub type Window {
  pub readonly low: Outcome,
  pub readonly high: Outcome,
  below: Size = 0,
  inside: List<F64> = [],
  trials: List<Trial>?,  // of the numbers inside, if they're wanted
}

pub fn Window.new(low: F64, high: F64, keeps_trials: Bool) -> Window {
  require low <= high

  Window {
    low: Outcome.unseen(low),
    high: Outcome.unseen(high),
    trials: if keeps_trials { [] } else { none },
  }
}

// The same window, with no trials in it.
pub fn Window.blank(self) -> Window { Window.new(@low.number, @high.number, @trials is not none) }

// A percentile falls outside this many standard errors about once in two million times.
const standard_errors = 5.0

// Of `count` valid trials, which are this share of the whole run, returns the ranks between which
// the whole run's percentile should be. They may be below 1, or above `count`.
pub fn likely_ranks(percent: Percent, count: Size, share_done: F64) -> (Int, Int) {
  share = F64(percent) / 100.0
  error = (F64(count) * share * (1.0 - share) * (1.0 - share_done)).sqrt()

  // The extra ranks allow for rounding, and for the skew of a small count.
  margin = 6 + ((standard_errors * error).to_int() else panic("it's less than the count"))
  middle = percent * count / 100
  (middle - margin, middle + margin)
}

// A bit for each of 64 lanes, from `start` on.
pub inline fn lanes_where(row: Lanes, start: Int, holds: fn(F64) -> Bool) -> u64 {
  require 0 <= start <= width - 64

  masks.bitmask_x64(k => holds(row[start + k]))
}

// An invalid lane has to be a NaN.
pub inline fn Window.add_row(edit self, row: Lanes, first_trial: Trial) {
  (low, high) = (@low.number, @high.number)
  for start in 0..width by 64 {
    below = lanes_where(row, start, x => x < low)
    @below += below.count_ones()
    var within = lanes_where(row, start, x => x <= high) & ~below
    while within != 0 {
      lane = start + within.trailing_zeros()
      number = row[lane]
      if low < number < high {
        @keep(number, first_trial + lane)
        within &= within - 1
      } else {
        same = lanes_where(row, start, x => x == number)
        @add(Outcome { number, count: same.count_ones(), first_trial: first_trial + lane })
        within &= ~same
      }
    }
  }
}

inline fn Window.keep(edit self, number: F64, trial: Trial) {
  @inside.push(number)
  if edit @trials is some(trials) { trials.push(trial) }
}

// An outcome that's inside the window has to be of just one trial.
inline fn Window.add(edit self, outcome: Outcome) {
  if outcome.number < @low.number {
    @below += outcome.count
  } else if outcome.number == @low.number {
    @low.add(outcome)
  } else if outcome.number < @high.number {
    @keep(outcome.number, outcome.first_trial)
  } else if outcome.number == @high.number {
    @high.add(outcome)
  }
}

pub fn Window.append(edit self, later: Window) {
  require later.low.number == @low.number, later.high.number == @high.number

  @below += later.below
  @low.add(later.low)
  @high.add(later.high)
  @inside.extend(later.inside)
  if edit @trials is some(trials) and later.trials is some(more) { trials.extend(more) }
}

// Moves each end in to the number that has that rank, if it's in the window.
pub fn Window.narrow(edit self, low_rank: Int, high_rank: Int) {
  require low_rank <= high_rank

  ascending = @sorted_inside()
  low = @number_at(low_rank, ascending) else @low.number
  high = @number_at(high_rank, ascending) else @high.number

  var outside = Window.new(low, high, keeps_trials: false), kept = 0
  for end in [@low, @high] { outside.add(end) }
  for i in 0..@inside.size {
    number = @inside[i]
    first_trial = if @trials is some(trials) { trials[i] } else { 1 }
    if low < number < high {
      @inside[kept] = number
      if edit @trials is some(trials) { trials[kept] = first_trial }
      kept += 1
    } else {
      outside.add(Outcome { number, count: 1, first_trial })
    }
  }

  @inside.truncate(kept)
  @inside.shrink_to_fit()
  if edit @trials is some(trials) { trials.truncate(kept) }
  (@below, @low, @high) = (@below + outside.below, outside.low, outside.high)
}

// Returns the number with this rank among the valid trials, or none if that's outside the window.
pub fn Window.number_with_rank(self, rank: Int) -> F64? { @number_at(rank, @sorted_inside()) }

fn Window.sorted_inside(self) -> List<F64> {
  var ascending = copy @inside
  numbers.sort_floats(edit ascending)
  ascending
}

fn Window.number_at(self, rank: Int, ascending: [F64]) -> F64? {
  position = rank - 1 - @below - @low.count
  if position < -@low.count or position >= ascending.size + @high.count { return none }
  if position < 0 { @low.number } else { ascending.get(position) else @high.number }
}

pub fn Window.first_trial_with(self, number: F64) -> Trial? {
  if number == @low.number { return @low.first_trial }
  if number == @high.number { return @high.first_trial }
  (try @trials)[try @inside.find(number)]
}

// Returns none if the edge is outside the window.
pub fn Window.count_below(self, edge: F64) -> Size? {
  if not (@low.number <= edge <= @high.number) { return none }
  @below + (if @low.number < edge { @low.count } else { 0 }) + @inside.count(x => x < edge)
}
