// The time that a forecast's hours stand for, and which of them a formula reaches from each.

// The step of time that ends at one of the file's hours. With no `step` line, it's just an instant.
// `next_due` is the hour that ends the following step, whether or not the file has it.
pub data Interval { start: Int, hour: Size, next_due: Int } where start <= hour

// The intervals are in order and don't overlap, but there may be whole steps between them.
pub data Calendar { intervals: List<Interval>, has_steps: Bool }
  where every at in 1..intervals.size {
    intervals[at - 1].hour <= intervals[at].start
      and intervals[at - 1].hour < intervals[at].hour
      and if has_steps and intervals[at - 1].hour < intervals[at].start {
        intervals[at - 1].hour
          < intervals[at - 1].next_due
          <= intervals[at].start
          < intervals[at].hour
      }
  }

spec fn are_in_order(intervals: [Interval]) -> Bool {
  every later in 0..intervals.size {
    every at in 0..later {
      intervals[at].hour <= intervals[later].start and intervals[at].hour < intervals[later].hour
    }
  }
}

// From any hour, this many reach past both ends of any forecast, so more would make no difference.
pub const endless = 1 << 58

pub type Length = Int where 1 <= it <= endless

// `earlier` is the one hour that's this long before.
pub type Window = last(Length) | next(Length) | earlier(Length)

// No hour that the window takes is further back than this.
pub fn Window.hours_back(self) -> Int {
  match self {
    :last(length) | :earlier(length) => length
    :next(_) => 0
  }
}

// `is_split` says that the hour's step is partly outside the window.
pub data Taken { hour: Size, is_split: Bool }

// The file's hours that a window takes, in rising order, and whether it lacks any of that time.
pub data Selection { taken: List<Taken>, lacks_time: Bool }

// An amount can't be split, so to a sum, a step that's partly outside is like one that the file
// lacks.
pub fn Selection.without_splits(self) -> Selection {
  claim every one: Taken {
    result.taken.has(one) == (@taken.has(one) and not one.is_split)
  }

  claim result.lacks_time == (@lacks_time or result.taken.size < @taken.size)

  Selection {
    taken: @taken.filter(one => not one.is_split),
    lacks_time: @lacks_time or @taken.any(one => one.is_split),
  }
}

// Where the hour is among the file's hours.
pub fn Calendar.position(self, hour: Int) -> Size? {
  claim if result is some(found) { found < @intervals.size and @intervals[found].hour == hour }
  claim (result is none) == every interval in @intervals { interval.hour != hour }

  at = @intervals.partition_point(interval => interval.hour < hour)
  if @intervals.get(at)?.hour == hour { at } else { none }
}

// Whether the file leaves out a due hour between the one at this position and the one before it.
// With no `step` line, no hour is due.
pub fn Calendar.has_gap_before(self, at: Size) -> Bool {
  require at < @intervals.size
  claim result
    == (@has_steps and at > 0 and any time in @intervals[at - 1].hour + 1..@intervals[at].hour + 1 {
      not is_covered(@intervals, time)
    })

  @has_steps and at > 0 and @intervals[at - 1].hour < @intervals[at].start
}

// Whether the interval has the sixty minutes that end at `time`.
pub spec fn Interval.has(self, time: Int) -> Bool { @start < time <= @hour }

pub spec fn is_covered(intervals: [Interval], time: Int) -> Bool {
  any interval in intervals { interval.has(time) }
}

// Whether this has each step that overlaps the span once, in order, and no other.
pub spec fn Selection.takes_span(self, intervals: [Interval], from: Int, to: Int) -> Bool {
  (every at in 1..@taken.size { @taken[at - 1].hour < @taken[at].hour })
    and (every interval in intervals {
      if from < interval.hour and interval.start < to {
        any one in @taken { one.hour == interval.hour }
      }
    })
    and every one in @taken {
      any interval in intervals {
        interval.hour == one.hour
          and from < interval.hour
          and interval.start < to
          and one.is_split == not (from <= interval.start and interval.hour <= to)
      }
    }
}

pub spec fn Selection.is_of_span(self, intervals: [Interval], from: Int, to: Int) -> Bool {
  @takes_span(intervals, from, to)
    and @lacks_time == any time in from + 1..to + 1 { not is_covered(intervals, time) }
}

fn Calendar.between(self, from: Int, to: Int) -> Selection {
  require from < to
  claim result.is_of_span(@intervals, from, to)

  first = @intervals.partition_point(interval => interval.hour <= from)
  end = @intervals.partition_point(interval => interval.start < to)
  overlapping = @intervals[first..end]
  taken = overlapping.map(interval => Taken {
    hour: interval.hour,
    is_split: interval.start < from or interval.hour > to,
  })

  Selection { taken, lacks_time: covered_up_to(overlapping, from) < to }
}

// How far the intervals go on from `from`, without a gap.
fn covered_up_to(intervals: [Interval], from: Int) -> Int {
  proved require are_in_order(intervals), every interval in intervals { interval.hour > from }
  claim result >= from
  claim every time in from + 1..result + 1 { is_covered(intervals, time) }
  claim not is_covered(intervals, result + 1)

  var reached = from
  for interval in intervals {
    if interval.start > reached { return reached }
    reached = interval.hour
  }

  reached
}

pub fn Calendar.select(self, window: Window, hour: Size) -> Selection {
  claim match window {
    :last(length) => result.is_of_span(@intervals, hour - length, hour)
    :next(length) => result.is_of_span(@intervals, hour, hour + length)
    :earlier(length) => if any interval in @intervals { interval.hour == hour - length } {
      result.taken is [one] and one.hour == hour - length and not result.lacks_time
    } else {
      result.taken.is_empty() and result.lacks_time
    }
  }

  match window {
    :last(length) => @between(hour - length, hour)
    :next(length) => @between(hour, hour + length)
    :earlier(length) => {
      at = @position(hour - length) else return Selection { taken: [], lacks_time: true }
      Selection { taken: [Taken { hour: @intervals[at].hour, is_split: false }], lacks_time: false }
    }
  }
}
