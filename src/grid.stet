// The shape of a crossword, and the answers and numbers that follow from it.

pub table Direction | title: Str {
  across            | "Across"
  down              | "Down"
}

pub fn Direction.other(self) -> Direction {
  if self == :across { :down } else { :across }
}

// An index into a list, or one step outside it.
const max_coordinate = 1 << 56
type Coordinate = Int where -1 <= it <= max_coordinate

// Rows and columns count from 0 here, and from 1 in what's printed.
pub data Position { row: Coordinate, column: Coordinate }

Position is Shown {
  fn text(self) -> Text { "row {@row + 1}, column {@column + 1}" }
}

pub fn Position.along(self, direction: Direction) -> Coordinate {
  if direction == :across { @column } else { @row }
}

// The position that's `count` squares further on, or further back if `count` is negative.
pub fn Position.step(self, direction: Direction, count: Int) -> Position {
  require -1 <= @along(direction) + count <= max_coordinate

  match direction {
    :across => Position { row: @row, column: @column + count }
    :down => Position { row: @row + count, column: @column }
  }
}

pub table Kind | phrase: Str {
  playable     | "playable"
  block        | "a block"
  void         | "a void"
}

pub data Sides { top: Bool = false, right: Bool = false, bottom: Bool = false, left: Bool = false }

pub data Square { kind: Kind, bars: Sides = Sides {} }

// A faulty file's rows may differ in length. Whatever lies outside them is a void.
pub data Grid { rows: List<List<Square>> }

pub data Answer { number: Int, direction: Direction, start: Position, length: Size }
  where start.along(direction) + length <= max_coordinate

// The spec's rules, for the claims below. They share no code with what they judge.

spec fn is_playable(grid: Grid, row: Int, column: Int) -> Bool {
  0 <= row < grid.rows.size
    and 0 <= column < grid.rows[row].size
    and grid.rows[row][column].kind == :playable
}

// Whether a square and the next are both playable, and neither declares a bar between them.
spec fn connects(grid: Grid, row: Int, column: Int, direction: Direction) -> Bool {
  is_playable(grid, row, column) and match direction {
    :across => is_playable(grid, row, column + 1)
      and not grid.rows[row][column].bars.right
      and not grid.rows[row][column + 1].bars.left
    :down => is_playable(grid, row + 1, column)
      and not grid.rows[row][column].bars.bottom
      and not grid.rows[row + 1][column].bars.top
  }
}

// The same, for the square that's `offset` squares on from `start`.
pub spec fn connects_from(grid: Grid, start: Position, direction: Direction, offset: Int) -> Bool {
  match direction {
    :across => connects(grid, start.row, start.column + offset, :across)
    :down => connects(grid, start.row + offset, start.column, :down)
  }
}

spec fn begins(grid: Grid, at: Position, direction: Direction) -> Bool {
  connects_from(grid, at, direction, 0) and not connects_from(grid, at, direction, -1)
}

pub spec fn lies_in_answer(grid: Grid, at: Position, direction: Direction) -> Bool {
  connects_from(grid, at, direction, 0) or connects_from(grid, at, direction, -1)
}

spec fn needs_number(grid: Grid, at: Position) -> Bool {
  begins(grid, at, :across) or begins(grid, at, :down)
}

pub spec fn is_read_before(a: Position, b: Position) -> Bool {
  a.row < b.row or (a.row == b.row and a.column < b.column)
}

// An answer runs through nothing that should stop it, and stops at the first thing that does.
spec fn is_whole(grid: Grid, answer: Answer) -> Bool {
  answer.length >= 2
    and not connects_from(grid, answer.start, answer.direction, -1)
    and (every offset in 0..answer.length - 1 {
      connects_from(grid, answer.start, answer.direction, offset)
    })
    and not connects_from(grid, answer.start, answer.direction, answer.length - 1)
}

spec fn has_answer(answers: [Answer], at: Position, direction: Direction) -> Bool {
  any answer in answers { answer.start == at and answer.direction == direction }
}

pub fn Grid.square(self, at: Position) -> Square {
  if 0 <= at.row < @rows.size and 0 <= at.column < @rows[at.row].size {
    @rows[at.row][at.column]
  } else {
    Square { kind: :void }
  }
}

// Whether a bar lies between this square and the next.
pub fn Grid.has_bar_after(self, at: Position, direction: Direction) -> Bool {
  require at.along(direction) < max_coordinate

  here = @square(at).bars
  next = @square(at.step(direction, 1)).bars
  match direction {
    :across => here.right or next.left
    :down => here.bottom or next.top
  }
}

// Whether an answer runs from this square into the next.
fn Grid.runs_on(self, at: Position, direction: Direction) -> Bool {
  @square(at).kind == :playable
    and @square(at.step(direction, 1)).kind == :playable
    and not @has_bar_after(at, direction)
}

fn Grid.starts_answer(self, at: Position, direction: Direction) -> Bool {
  @runs_on(at, direction) and not @runs_on(at.step(direction, -1), direction)
}

// Whether an answer in this direction passes through the square.
pub fn Grid.is_in_answer(self, at: Position, direction: Direction) -> Bool {
  require at.along(direction) >= 0

  @runs_on(at, direction) or @runs_on(at.step(direction, -1), direction)
}

fn Grid.run_length(self, start: Position, direction: Direction) -> Int {
  claim result >= 1
  claim every offset in 0..result - 1 { connects_from(self, start, direction, offset) }
  claim not connects_from(self, start, direction, result - 1)

  var length = 1
  while @runs_on(start.step(direction, length - 1), direction) { length += 1 }

  length
}

// The squares that get a number. The first is number 1.
pub fn Grid.numbered_squares(self) -> List<Position> {
  claim every at: Position { result.has(at) == needs_number(self, at) }
  claim every i in 0..result.size {
    every j in 0..i { is_read_before(result[j], result[i]) }
  }

  var numbered = List<Position>()
  for row in 0..@rows.size {
    for column in 0..@rows[row].size {
      invariant every at: Position {
        numbered.has(at)
          == (needs_number(self, at) and is_read_before(at, Position { row, column }))
      }

      at = Position { row, column }
      if @starts_answer(at, :across) or @starts_answer(at, :down) { numbered.push(at) }
    }
  }

  numbered
}

// The number of each square that has one.
pub fn Grid.numbers(self) -> Map<Position, Int> {
  claim every at: Position { result.has(at) == needs_number(self, at) }
  claim every at, number in result { @numbered_squares().get(number - 1) == at }

  var numbers = Map<Position, Int>()
  for index, at in @numbered_squares() { numbers[at] = index + 1 }
  numbers
}

// Every answer, in the order of their numbers, with across before down.
pub fn Grid.answers(self) -> List<Answer> {
  claim every answer in result { is_whole(self, answer) }
  claim every answer in result { @numbered_squares().get(answer.number - 1) == answer.start }
  claim every at: Position {
    if begins(self, at, :across) { has_answer(result, at, :across) }
  }

  claim every at: Position {
    if begins(self, at, :down) { has_answer(result, at, :down) }
  }

  numbered = @numbered_squares()
  var answers = List<Answer>()
  for index, start in numbered {
    invariant every at in numbered[..index] {
      if begins(self, at, :across) { has_answer(answers, at, :across) }
    }

    invariant every at in numbered[..index] {
      if begins(self, at, :down) { has_answer(answers, at, :down) }
    }

    if @answer_from(start, :across, index + 1) is some(answer) { answers.push(answer) }
    if @answer_from(start, :down, index + 1) is some(answer) { answers.push(answer) }
  }

  answers
}

fn Grid.answer_from(self, start: Position, direction: Direction, number: Int) -> Answer? {
  if not @starts_answer(start, direction) { return none }
  Answer { number, direction, start, length: @run_length(start, direction) }
}

pub fn Answer.squares(self) -> List<Position> {
  List.filled_by(@length, offset => @start.step(@direction, offset))
}
