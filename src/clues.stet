// Compares a file's clues with the answers in its grid.
import ./answer_key { AnswerKey, index_by_entry }
import ./clue_details
import ./clue_words
import ./crossword { Clue, Crossword, Entry, Link }
import ./faults { Fault }
import ./grid { Answer, Position }

// The one answer that a clue's further number stands for. Its second part has the index 0.
spec fn further_entry(clue: Clue, index: Int, by_entry: Map<Entry, Answer>) -> Entry {
  require 0 <= index < clue.continued.size

  link = clue.continued[index]
  if link.direction is some(direction) { return Entry { number: link.number, direction } }
  across = Entry { number: link.number, direction: :across }
  down = Entry { number: link.number, direction: :down }
  (own_way, other_way) = if clue.entry.direction == :across {
    (across, down)
  } else {
    (down, across)
  }

  if index == 0 and own_way == clue.entry { return other_way }
  if by_entry.has(own_way) { own_way } else { other_way }
}

spec fn is_continued(clues: [Clue], by_entry: Map<Entry, Answer>, entry: Entry) -> Bool {
  any clue in clues {
    any index in 0..clue.continued.size { further_entry(clue, index, by_entry) == entry }
  }
}

// An answer has one clue of its own, or none if another continues in it.
spec fn is_clued(clues: [Clue], by_entry: Map<Entry, Answer>, entry: Entry) -> Bool {
  own = clues.count(clue => clue.entry == entry)
  own == 1 or (own == 0 and is_continued(clues, by_entry, entry))
}

spec fn can_be_mentioned(link: Link, by_entry: Map<Entry, Answer>) -> Bool {
  (link.direction != :down and by_entry.has(Entry { number: link.number, direction: :across }))
    or (link.direction != :across and by_entry.has(Entry { number: link.number, direction: :down }))
}

// A clue isn't blank, and every answer that it names is in the grid.
spec fn is_answered(clue: Clue, by_entry: Map<Entry, Answer>) -> Bool {
  (clue.html is not none or clue.has_image)
    and by_entry.has(clue.entry)
    and (every index in 0..clue.continued.size {
      by_entry.has(further_entry(clue, index, by_entry))
    })
    and every link in clue.references { can_be_mentioned(link, by_entry) }
}

pub spec fn are_matched(clues: [Clue], by_entry: Map<Entry, Answer>) -> Bool {
  (every entry, _ in by_entry { is_clued(clues, by_entry, entry) })
    and every clue in clues { is_answered(clue, by_entry) }
}

// If a clue's words end with a length, it fits, and they have more than that.
spec fn has_right_length(clue: Clue, key: AnswerKey) -> Bool {
  (before, length) = clue_words.split_length(clue.words()) else return true
  entries = entries_of(clue, key.by_entry)
  not before.is_empty()
    and (not (every entry in entries { key.by_entry.has(entry) })
      or key.allows(entries.map(entry => key.by_entry[entry]), length.lengths))
}

// Every answer that its words mention is in the grid too.
spec fn is_well_worded(clue: Clue, key: AnswerKey) -> Bool {
  has_right_length(clue, key) and every mention in clue_words.mentions(clue.words()) {
    mention.entry() is some(entry) and key.by_entry.has(entry)
  }
}

pub spec fn are_well_worded(crossword: Crossword, answers: [Answer]) -> Bool {
  key = AnswerKey(crossword, answers)
  every clue in crossword.clues { is_well_worded(clue, key) }
}

// A fault that's found without proofreading.
pub spec fn is_plain_fault(fault: Fault, crossword: Crossword, answers: [Answer]) -> Bool {
  key = AnswerKey(crossword, answers)
  squares = squares_by_number(crossword, answers)
  unclued_answers(crossword.clues, key.by_entry).has(fault) or any clue in crossword.clues {
    fault.at == squares.get(clue.entry.number)
      and fault.topic == :other
      and clue_problems(clue, key).has(fault.message)
  }
}

pub fn clue_faults(crossword: Crossword, answers: [Answer], should_proofread: Bool) -> List<Fault> {
  claim if result.is_empty() { are_matched(crossword.clues, index_by_entry(answers)) }
  claim if result.is_empty() and should_proofread { are_well_worded(crossword, answers) }

  // Apart from what clues say of their answers' letters and squares, nothing else is a fault.
  claim if not should_proofread
      and are_matched(crossword.clues, index_by_entry(answers))
      and crossword.clues.all(clue => not clue_details.has_details(clue)) {
    result.is_empty()
  }

  // Proofreading only adds to the faults.
  claim every fault: Fault {
    if is_plain_fault(fault, crossword, answers) {
      result.has(fault)
    } else {
      should_proofread or not result.has(fault)
    }
  }

  key = AnswerKey(crossword, answers)
  squares = squares_by_number(crossword, answers)
  unclued_answers(crossword.clues, key.by_entry) + crossword.clues.flat_map(clue => {
    faults_of(clue, squares.get(clue.entry.number), key, should_proofread)
  })
}

fn faults_of(clue: Clue, at: Position?, key: AnswerKey, should_proofread: Bool) -> List<Fault> {
  claim result.is_empty()
    == (clue_problems(clue, key).is_empty()
      and (not should_proofread or wording_problems(clue, key).is_empty()))
  claim every fault: Fault {
    result.has(fault)
      == (fault.at == at
        and fault.topic == :other
        and (clue_problems(clue, key).has(fault.message)
          or (should_proofread and wording_problems(clue, key).has(fault.message))))
  }

  var problems = clue_problems(clue, key)
  if should_proofread { add_new(edit problems, wording_problems(clue, key)) }

  problems.map(message => Fault { at, message })
}

// A link with no direction runs the clue's own way, unless its only answer runs the other way.
pub fn resolve(link: Link, clue: Clue, by_entry: Map<Entry, Answer>) -> Entry {
  if link.direction is some(direction) { return Entry { number: link.number, direction } }
  along = Entry { number: link.number, direction: clue.entry.direction }
  crossing = Entry { number: link.number, direction: clue.entry.direction.other() }
  if by_entry.has(crossing) and not by_entry.has(along) { crossing } else { along }
}

// A second part that repeats the first number, as in "1/1", is the other answer from that square.
fn continuation(clue: Clue, index: Size, by_entry: Map<Entry, Answer>) -> Entry {
  require index < clue.continued.size

  // If the grid has no such answer, the direction only matters to the fault's wording.
  claim if by_entry.has(result) or by_entry.has(further_entry(clue, index, by_entry)) {
    result == further_entry(clue, index, by_entry)
  }

  link = clue.continued[index]
  if index == 0 and link.direction is none and link.number == clue.entry.number {
    Entry { number: link.number, direction: clue.entry.direction.other() }
  } else {
    resolve(link, clue, by_entry)
  }
}

// All that a clue is for, in order, whether or not it's in the grid.
pub fn entries_of(clue: Clue, by_entry: Map<Entry, Answer>) -> List<Entry> {
  // Of the grid's answers, it's for just those that it names.
  claim result.size == 1 + clue.continued.size and result[0] == clue.entry
  claim every index in 0..clue.continued.size {
    named = further_entry(clue, index, by_entry)
    if by_entry.has(named) or by_entry.has(result[1 + index]) { result[1 + index] == named }
  }

  [clue.entry] + List.filled_by(clue.continued.size, index => continuation(clue, index, by_entry))
}

// An answer needs exactly one clue of its own, but can do without if another clue continues in it.
fn unclued_answers(clues: [Clue], by_entry: Map<Entry, Answer>) -> List<Fault> {
  claim result.is_empty() == every entry, _ in by_entry { is_clued(clues, by_entry, entry) }

  var counts = Map<Entry, Int>(), continued = Set<Entry>()
  for index, clue in clues {
    invariant every entry: Entry {
      (counts.get(entry) else 0) == clues[..index].count(done => done.entry == entry)
    }

    invariant every entry, _ in by_entry {
      continued.has(entry) == is_continued(clues[..index], by_entry, entry)
    }

    counts.increment(clue.entry)
    for links_done in 0..clue.continued.size {
      invariant every entry, _ in by_entry {
        continued.has(entry)
          == (is_continued(clues[..index], by_entry, entry)
            or any done in 0..links_done { further_entry(clue, done, by_entry) == entry })
      }

      continued.add(continuation(clue, links_done, by_entry))
    }
  }

  var faults = List<Fault>()
  for entry, answer in by_entry {
    count = counts.get(entry) else 0
    if count > 1 {
      faults.push(Fault { at: answer.start, message: "{entry} has {count} clues" })
    } else if count == 0 and not continued.has(entry) {
      faults.push(Fault { at: answer.start, message: "{entry} has no clue" })
    }
  }

  faults
}

fn clue_problems(clue: Clue, key: AnswerKey) -> List<Text> {
  claim if result.is_empty() { is_answered(clue, key.by_entry) }
  claim if is_answered(clue, key.by_entry) and not clue_details.has_details(clue) {
    result.is_empty()
  }

  entries = entries_of(clue, key.by_entry)
  var problems = List<Text>(), parts = List<Answer>()
  for index, entry in entries {
    invariant problems.is_empty() == every done in entries[..index] { key.by_entry.has(done) }

    if key.by_entry.get(entry) is some(answer) {
      parts.push(answer)
    } else {
      problems.push("{clue.place} is for {entry}, which isn't in the grid")
    }
  }

  if parts.size == entries.size { problems += clue_details.problems(clue, parts, key) }

  for link in clue.references {
    entry = resolve(link, clue, key.by_entry)
    if not key.by_entry.has(entry) { problems.push(missing_reference(clue, "{entry}")) }
  }

  if clue.is_blank() { problems.push("the clue for {clue.entry} is blank") }
  problems
}

fn missing_reference(clue: Clue, name: Str) -> Text {
  "the clue for {clue.entry} refers to {name}, which isn't in the grid"
}

// What proofreading finds in a clue's words. It may repeat some of `clue_problems`.
fn wording_problems(clue: Clue, key: AnswerKey) -> List<Text> {
  claim if result.is_empty() { is_well_worded(clue, key) }

  words = clue.words()
  var problems = List<Text>()
  if clue_words.split_length(words) is some((before, length)) {
    entries = entries_of(clue, key.by_entry)
    if entries.all(entry => key.by_entry.has(entry)) {
      parts = entries.map(entry => key.by_entry[entry])
      if clue_details.length_problem(clue, length, parts, key) is some(problem) {
        problems.push(problem)
      }
    }

    if before.is_empty() { problems.push("the clue for {clue.entry} has only a length") }
  }

  prove if problems.is_empty() { has_right_length(clue, key) }

  for mention in clue_words.mentions(words) {
    if not (mention.entry() is some(entry) and key.by_entry.has(entry)) {
      problems.push(missing_reference(clue, "{mention}"))
    }
  }

  problems
}

// Adds each of `more` that isn't there yet.
fn add_new(edit problems: List<Text>, more: [Text]) {
  claim every problem: Text {
    problems.has(problem) == ((old problems).has(problem) or more.has(problem))
  }

  var seen = Set.of(problems)
  for problem in more {
    if seen.add(problem) { problems.push(problem) }
  }
}

// Where to report a clue: the square that should have its number, or else the one that does.
fn squares_by_number(crossword: Crossword, answers: [Answer]) -> Map<Int, Position> {
  var squares = Map<Int, Position>()
  for row, cells in crossword.cells {
    for column, cell in cells {
      if cell.label is some(label) and label.parse_digits(10) is some(number) {
        squares[number] = Position { row, column }
      }
    }
  }

  for answer in answers { squares[answer.number] = answer.start }
  squares
}
