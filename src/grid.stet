// The shape of a crossword, and the answers and numbers that follow from it.

pub table Direction | title: Str {
  across            | "Across"
  down              | "Down"
}

pub fn Direction.other(self) -> Direction {
  if self == :across { :down } else { :across }
}

// Rows and columns count from 0 here, and from 1 in what's printed.
pub data Position { row: Int, column: Int }

Position is Shown {
  fn text(self) -> Text { "row {@row + 1}, column {@column + 1}" }
}

// The position that's `count` squares further on, or further back if `count` is negative.
pub fn Position.step(self, direction: Direction, count: Int) -> Position {
  match direction {
    :across => Position { row: @row, column: @column + count }
    :down => Position { row: @row + count, column: @column }
  }
}

pub table Kind | phrase: Str {
  playable     | "playable"
  block        | "a block"
  void         | "a void"
}

pub data Sides { top: Bool = false, right: Bool = false, bottom: Bool = false, left: Bool = false }

pub data Square { kind: Kind, bars: Sides = Sides {} }

// A faulty file's rows may differ in length. Whatever lies outside them is a void.
pub data Grid { rows: List<List<Square>> }

pub data Answer { number: Int, direction: Direction, start: Position, length: Int }

pub fn Grid.square(self, at: Position) -> Square {
  if 0 <= at.row < @rows.size and 0 <= at.column < @rows[at.row].size {
    @rows[at.row][at.column]
  } else {
    Square { kind: :void }
  }
}

// Whether a bar lies between this square and the next.
pub fn Grid.has_bar_after(self, at: Position, direction: Direction) -> Bool {
  here = @square(at).bars
  next = @square(at.step(direction, 1)).bars
  match direction {
    :across => here.right or next.left
    :down => here.bottom or next.top
  }
}

// Whether an answer runs from this square into the next.
fn Grid.runs_on(self, at: Position, direction: Direction) -> Bool {
  @square(at).kind == :playable
    and @square(at.step(direction, 1)).kind == :playable
    and not @has_bar_after(at, direction)
}

fn Grid.starts_answer(self, at: Position, direction: Direction) -> Bool {
  @runs_on(at, direction) and not @runs_on(at.step(direction, -1), direction)
}

// Whether an answer in this direction passes through the square.
pub fn Grid.is_in_answer(self, at: Position, direction: Direction) -> Bool {
  @runs_on(at, direction) or @runs_on(at.step(direction, -1), direction)
}

fn Grid.run_length(self, start: Position, direction: Direction) -> Int {
  var length = 1
  while @runs_on(start.step(direction, length - 1), direction) { length += 1 }
  length
}

// The squares that get a number. The first is number 1.
pub fn Grid.numbered_squares(self) -> List<Position> {
  var numbered = List<Position>()
  for row in 0..@rows.size {
    for column in 0..@rows[row].size {
      at = Position { row, column }
      if @starts_answer(at, :across) or @starts_answer(at, :down) { numbered.push(at) }
    }
  }

  numbered
}

// The number of each square that has one.
pub fn Grid.numbers(self) -> Map<Position, Int> {
  var numbers = Map<Position, Int>()
  for index, at in @numbered_squares() { numbers[at] = index + 1 }
  numbers
}

// Every answer, in the order of their numbers, with across before down.
pub fn Grid.answers(self) -> List<Answer> {
  var answers = List<Answer>()
  for index, start in @numbered_squares() {
    for direction in Direction.all {
      if @starts_answer(start, direction) {
        length = @run_length(start, direction)
        answers.push(Answer { number: index + 1, direction, start, length })
      }
    }
  }

  answers
}

pub fn Answer.squares(self) -> List<Position> {
  List.filled_by(@length, offset => @start.step(@direction, offset))
}
