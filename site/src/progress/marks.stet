// Which rides have gold or are helped, kept apart from the game so that a rollback can't drop them.
part of progress

// They're written in a game's shape, but have no last ride and no arrangements. So the fields are
// private, and the marks can only be added to a game, and never be played as one.
pub type Marks { last_ride: RideNumber = 1, records: List<Record> = [] }
pub Marks is Json

pub fn Marks.new() -> Marks { Marks {} }

pub fn Marks.has_gold(self, number: RideNumber) -> Bool { @as_game().has_gold(number) }

// Whether the others have a star or a helped ride that these don't.
pub fn Marks.lacks(self, others: Marks) -> Bool { @as_game().lacks(others.as_game()) }

fn Marks.as_game(self) -> Progress { Progress { records: @records } }

pub fn Progress.marks(self) -> Marks {
  claim every number: RideNumber { result.has_gold(number) == @has_gold(number) }

  marked = @records.filter(record => record.has_gold() or record.is_helped == true)
  Marks { records: marked.map(record => Record { ..record, seats: [], turns: [] }) }
}

// This game's own arrangements and last ride stand.
pub fn Progress.with_marks(self, marks: Marks) -> Progress { @over(marks.as_game()) }
