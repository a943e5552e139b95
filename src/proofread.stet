// Proofreads a clue's words: the length that they end with, and the answers that they mention.
import ./answer_key { AnswerKey }
import ./clue_details
import ./clue_words
import ./crossword { Clue, Crossword }
import ./grid { Answer }
import ./links { entries_of, parts_of }
import ./matching { missing_reference }

// If a clue's words end with a length, it fits, and they have more than that.
spec fn has_right_length(clue: Clue, key: AnswerKey) -> Bool {
  (before, length) = clue_words.split_length(clue.words()) else return true
  entries = entries_of(clue, key.by_entry)
  not before.is_empty()
    and (not (every entry in entries { key.by_entry.has(entry) })
      or key.allows(entries.map(entry => key.by_entry[entry]), length.lengths))
}

// Every answer that its words mention is in the grid too.
spec fn is_well_worded(clue: Clue, key: AnswerKey) -> Bool {
  has_right_length(clue, key) and every mention in clue_words.mentions(clue.words()) {
    mention.entry() is some(entry) and key.by_entry.has(entry)
  }
}

pub spec fn are_well_worded(crossword: Crossword, answers: [Answer]) -> Bool {
  key = AnswerKey(crossword, answers)
  every clue in crossword.clues { is_well_worded(clue, key) }
}

// A length may repeat a fault that its clue's details have, and a mention that of a reference.
pub fn wording_problems(clue: Clue, key: AnswerKey) -> List<Text> {
  claim if result.is_empty() { is_well_worded(clue, key) }

  words = clue.words()
  var problems = List<Text>()
  if clue_words.split_length(words) is some((before, length)) {
    if parts_of(entries_of(clue, key.by_entry), key.by_entry) is some(parts)
        and clue_details.length_problem(clue, length, parts, key) is some(problem) {
      problems.push(problem)
    }

    if before.is_empty() { problems.push("the clue for {clue.entry} has only a length") }
  }

  prove if problems.is_empty() { has_right_length(clue, key) }

  for mention in clue_words.mentions(words) {
    if not (mention.entry() is some(entry) and key.by_entry.has(entry)) {
      problems.push(missing_reference(clue, "{mention}"))
    }
  }

  problems
}
