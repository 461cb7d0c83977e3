// Windows as README.md describes them, worked out by walking through each hour of the clock. It
// uses none of the program's code.

pub data Times {
  hours: List<Int>,  // the file's, in rising order
  due: List<Int>,    // the start of hour 0's step, and then each due hour up to the file's last
}

pub type Direction = last | next | earlier

pub data Window { direction: Direction, length: Int }

// `index` is a position among the file's hours.
pub data Taken { index: Size, is_split: Bool }

pub data Taking { taken: List<Taken>, is_lacking: Bool }

// Which of the file's hours stands for the sixty minutes up to `time`.
fn Times.standing_for(self, time: Int) -> Size? {
  @hours.find(try @due.first_where(hour => hour >= time))
}

pub fn Times.taking(self, window: Window, hour: Int) -> Taking {
  if window.direction is :earlier {
    index = @hours.find(hour - window.length) else return Taking { taken: [], is_lacking: true }
    return Taking { taken: [Taken { index, is_split: false }], is_lacking: false }
  }

  from = if window.direction is :last { hour - window.length } else { hour }
  inside = List.filled_by(window.length, passed => @standing_for(from + passed + 1))
  outside = [@standing_for(from), @standing_for(from + window.length + 1)]
  var taken = List<Taken>()
  for index in inside.filter_map(index => index) {
    taken.push_unique(Taken { index, is_split: outside.has(index) })
  }

  Taking { taken, is_lacking: inside.has(none) }
}
