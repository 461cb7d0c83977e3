// The time that a forecast's hours stand for, and which of them a formula reaches from each.

// The step of time that ends at one of the file's hours. With no `step` line, it's just an instant.
// `next_due` is the hour that ends the following step, whether or not the file has it.
pub data Period { start: Int, hour: Size, next_due: Int } where start <= hour

// The periods are in order and don't overlap, but there may be whole steps between them.
pub data Calendar { periods: List<Period>, has_steps: Bool }
  where every at in 1..periods.size {
    periods[at - 1].hour <= periods[at].start
      and periods[at - 1].hour < periods[at].hour
      and if has_steps and periods[at - 1].hour < periods[at].start {
        periods[at - 1].hour < periods[at - 1].next_due <= periods[at].start < periods[at].hour
      }
  }

spec fn are_in_order(periods: [Period]) -> Bool {
  every later in 0..periods.size {
    every at in 0..later {
      periods[at].hour <= periods[later].start and periods[at].hour < periods[later].hour
    }
  }
}

// From any hour, this many reach past both ends of any forecast, so more would make no difference.
pub const endless = 1 << 58

pub type Length = Int where 1 <= it <= endless

// `earlier` is the one hour that's this long before.
pub type Window = last(Length) | next(Length) | earlier(Length)

// No hour that the window takes is further back than this.
pub fn Window.hours_back(self) -> Int {
  match self {
    :last(length) | :earlier(length) => length
    :next(_) => 0
  }
}

// `is_split` says that the hour's step is partly outside the window.
pub data Taken { hour: Size, is_split: Bool }

// The file's hours that a window takes, in rising order, and whether it lacks any of that time.
pub data Selection { taken: List<Taken>, lacks_time: Bool }

// An amount can't be split, so to a sum, a step that's partly outside is like one that the file
// lacks.
pub fn Selection.without_splits(self) -> Selection {
  claim every one: Taken {
    result.taken.has(one) == (@taken.has(one) and not one.is_split)
  }

  claim result.lacks_time == (@lacks_time or result.taken.size < @taken.size)

  Selection {
    taken: @taken.filter(one => not one.is_split),
    lacks_time: @lacks_time or @taken.any(one => one.is_split),
  }
}

// Where the hour is among the file's hours.
pub fn Calendar.position(self, hour: Int) -> Size? {
  claim if result is some(found) { found < @periods.size and @periods[found].hour == hour }
  claim (result is none) == every period in @periods { period.hour != hour }

  at = @periods.partition_point(period => period.hour < hour)
  if @periods.get(at)?.hour == hour { at } else { none }
}

// Whether the file leaves out a due hour between the one at this position and the one before it.
// With no `step` line, no hour is due.
pub fn Calendar.has_gap_before(self, at: Size) -> Bool {
  require at < @periods.size
  claim result
    == (@has_steps and at > 0 and any time in @periods[at - 1].hour + 1..@periods[at].hour + 1 {
      not is_covered(@periods, time)
    })

  @has_steps and at > 0 and @periods[at - 1].hour < @periods[at].start
}

// Whether the period has the sixty minutes that end at `time`.
pub spec fn Period.has(self, time: Int) -> Bool { @start < time <= @hour }

pub spec fn is_covered(periods: [Period], time: Int) -> Bool {
  any period in periods { period.has(time) }
}

// Whether this has each step that overlaps the span once, in order, and no other.
pub spec fn Selection.takes_span(self, periods: [Period], from: Int, to: Int) -> Bool {
  (every at in 1..@taken.size { @taken[at - 1].hour < @taken[at].hour })
    and (every period in periods {
      if from < period.hour and period.start < to {
        any one in @taken { one.hour == period.hour }
      }
    })
    and every one in @taken {
      any period in periods {
        period.hour == one.hour
          and from < period.hour
          and period.start < to
          and one.is_split == not (from <= period.start and period.hour <= to)
      }
    }
}

pub spec fn Selection.is_of_span(self, periods: [Period], from: Int, to: Int) -> Bool {
  @takes_span(periods, from, to)
    and @lacks_time == any time in from + 1..to + 1 { not is_covered(periods, time) }
}

fn Calendar.between(self, from: Int, to: Int) -> Selection {
  require from < to
  claim result.is_of_span(@periods, from, to)

  first = @periods.partition_point(period => period.hour <= from)
  end = @periods.partition_point(period => period.start < to)
  overlapping = @periods[first..end]
  taken = overlapping.map(period => Taken {
    hour: period.hour,
    is_split: period.start < from or period.hour > to,
  })

  Selection { taken, lacks_time: covered_up_to(overlapping, from) < to }
}

// How far the periods go on from `from`, without a gap.
fn covered_up_to(periods: [Period], from: Int) -> Int {
  proved require are_in_order(periods), every period in periods { period.hour > from }
  claim result >= from
  claim every time in from + 1..result + 1 { is_covered(periods, time) }
  claim not is_covered(periods, result + 1)

  var reached = from
  for period in periods {
    if period.start > reached { return reached }
    reached = period.hour
  }

  reached
}

pub fn Calendar.select(self, window: Window, hour: Size) -> Selection {
  claim match window {
    :last(length) => result.is_of_span(@periods, hour - length, hour)
    :next(length) => result.is_of_span(@periods, hour, hour + length)
    :earlier(length) => if any period in @periods { period.hour == hour - length } {
      result.taken is [one] and one.hour == hour - length and not result.lacks_time
    } else {
      result.taken.is_empty() and result.lacks_time
    }
  }

  match window {
    :last(length) => @between(hour - length, hour)
    :next(length) => @between(hour, hour + length)
    :earlier(length) => {
      at = @position(hour - length) else return Selection { taken: [], lacks_time: true }
      Selection { taken: [Taken { hour: @periods[at].hour, is_split: false }], lacks_time: false }
    }
  }
}
