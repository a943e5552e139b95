// Works out which answers a clue names, since a file doesn't always say which way they run.
import ./crossword { Clue, Entry, Link }
import ./grid { Answer }

// The one answer that a clue's further number stands for. Its second part has the index 0.
pub spec fn further_entry(clue: Clue, index: Int, by_entry: Map<Entry, Answer>) -> Entry {
  require 0 <= index < clue.continued.size

  link = clue.continued[index]
  if link.direction is some(direction) { return Entry { number: link.number, direction } }
  across = Entry { number: link.number, direction: :across }
  down = Entry { number: link.number, direction: :down }
  (own_way, other_way) = if clue.entry.direction == :across {
    (across, down)
  } else {
    (down, across)
  }

  if index == 0 and own_way == clue.entry { return other_way }
  if by_entry.has(own_way) { own_way } else { other_way }
}

// A link with no direction runs the clue's own way, unless its only answer runs the other way.
pub fn resolve(link: Link, clue: Clue, by_entry: Map<Entry, Answer>) -> Entry {
  if link.direction is some(direction) { return Entry { number: link.number, direction } }
  along = Entry { number: link.number, direction: clue.entry.direction }
  crossing = Entry { number: link.number, direction: clue.entry.direction.other() }
  if by_entry.has(crossing) and not by_entry.has(along) { crossing } else { along }
}

// A second part that repeats the first number, as in "1/1", is the other answer from that square.
pub fn continuation(clue: Clue, index: Size, by_entry: Map<Entry, Answer>) -> Entry {
  require index < clue.continued.size

  // If the grid has no such answer, the direction only matters to the fault's wording.
  claim if by_entry.has(result) or by_entry.has(further_entry(clue, index, by_entry)) {
    result == further_entry(clue, index, by_entry)
  }

  link = clue.continued[index]
  if index == 0 and link.direction is none and link.number == clue.entry.number {
    Entry { number: link.number, direction: clue.entry.direction.other() }
  } else {
    resolve(link, clue, by_entry)
  }
}

// All that a clue is for, in order, whether or not it's in the grid.
pub fn entries_of(clue: Clue, by_entry: Map<Entry, Answer>) -> List<Entry> {
  // Of the grid's answers, it's for just those that it names.
  claim result.size == 1 + clue.continued.size and result[0] == clue.entry
  claim every index in 0..clue.continued.size {
    named = further_entry(clue, index, by_entry)
    if by_entry.has(named) or by_entry.has(result[1 + index]) { result[1 + index] == named }
  }

  [clue.entry] + List.filled_by(clue.continued.size, index => continuation(clue, index, by_entry))
}

// The answers for a clue's `entries`, or none unless they're all in the grid.
pub fn parts_of(entries: [Entry], by_entry: Map<Entry, Answer>) -> List<Answer>? {
  if not entries.all(entry => by_entry.has(entry)) { return none }
  entries.map(entry => by_entry[entry])
}
