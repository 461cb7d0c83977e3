// The forecast's `step` lines, which say when hours are due and how much time each stands for.

pub type StepLength = Size where it >= 1

// Steps of this length follow the hour `after`, up to the next Pace's.
data Pace { after: Size, length: StepLength }

pub type Schedule { first: StepLength, changes: List<Pace> }

pub fn Schedule.new(first: StepLength) -> Schedule { Schedule { first, changes: [] } }

// Returns false, and changes nothing, unless `after` is due and is above 0 and every earlier one.
pub fn Schedule.change(edit self, after: Size, length: StepLength) -> Bool {
  if after <= (@changes.last()?.after else 0) or not @is_due(after) { return false }
  @changes.push(Pace { after, length })
  true
}

fn Schedule.pace_up_to(self, hour: Int) -> Pace {
  @changes.last_where(pace => pace.after < hour) else Pace { after: 0, length: @first }
}

pub fn Schedule.is_due(self, hour: Size) -> Bool {
  pace = @pace_up_to(hour)
  (hour - pace.after) % pace.length == 0
}

// The length of the step that ends at a due hour.
pub fn Schedule.length_up_to(self, hour: Size) -> StepLength { @pace_up_to(hour).length }

// The due hour that follows this one.
pub fn Schedule.next_due(self, hour: Size) -> Int { hour + @pace_up_to(hour + 1).length }
