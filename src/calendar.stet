// The time that a forecast's hours stand for, and which of them a formula reaches from each.

// The step of time that ends at one of the file's hours. With no `step` line, it's just an instant.
pub data Period { start: Int, hour: Size } where start <= hour

// The periods are in order and don't overlap, but there may be time between them.
pub data Calendar { periods: List<Period>, has_steps: Bool }
  where every at in 1..periods.size {
    periods[at - 1].hour <= periods[at].start and periods[at - 1].hour < periods[at].hour
  }

// From any hour, this many reach past both ends of any forecast, so more would make no difference.
pub const endless = 1 << 58

pub type Length = Int where 1 <= it <= endless

// `earlier` is the one hour that's this long before.
pub type Window = last(Length) | next(Length) | earlier(Length)

// No hour that the window takes is further back than this.
pub fn Window.hours_back(self) -> Int {
  match self {
    :last(length) | :earlier(length) => length
    :next(_) => 0
  }
}

// `is_split` says that the hour's step is partly outside the window.
pub data Taken { hour: Size, is_split: Bool }

// The file's hours that a window takes, in rising order, and whether it lacks any of that time.
pub data Selection { taken: List<Taken>, lacks_time: Bool }

// An amount can't be split, so to a sum, a step that's partly outside is like one that the file
// lacks.
pub fn Selection.without_splits(self) -> Selection {
  Selection {
    taken: @taken.filter(one => not one.is_split),
    lacks_time: @lacks_time or @taken.any(one => one.is_split),
  }
}

// Where the hour is among the file's hours.
pub fn Calendar.position(self, hour: Int) -> Size? {
  at = @periods.partition_point(period => period.hour < hour)
  if @periods.get(at)?.hour == hour { at } else { none }
}

fn Calendar.between(self, from: Int, to: Int) -> Selection {
  first = @periods.partition_point(period => period.hour <= from)
  end = @periods.partition_point(period => period.start < to)
  overlapping = @periods[first..end]
  taken = overlapping.map(period => Taken {
    hour: period.hour,
    is_split: period.start < from or period.hour > to,
  })

  Selection { taken, lacks_time: covered_up_to(overlapping, from) < to }
}

// How far the periods go on from `from`, without a gap.
fn covered_up_to(periods: [Period], from: Int) -> Int {
  var reached = from
  for period in periods {
    if period.start > reached { return reached }
    reached = period.hour
  }

  reached
}

pub fn Calendar.select(self, window: Window, hour: Size) -> Selection {
  match window {
    :last(length) => @between(hour - length, hour)
    :next(length) => @between(hour, hour + length)
    :earlier(length) => {
      at = @position(hour - length) else return Selection { taken: [], lacks_time: true }
      Selection { taken: [Taken { hour: @periods[at].hour, is_split: false }], lacks_time: false }
    }
  }
}
