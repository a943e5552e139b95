// Matches a file's clues with the answers in its grid.
import ./answer_key { AnswerKey }
import ./clue_details
import ./crossword { Clue, Entry, Link }
import ./faults { Fault }
import ./grid { Answer }
import ./links { continuation, entries_of, further_entry, parts_of, resolve }

spec fn is_continued(clues: [Clue], by_entry: Map<Entry, Answer>, entry: Entry) -> Bool {
  any clue in clues {
    any index in 0..clue.continued.size { further_entry(clue, index, by_entry) == entry }
  }
}

// An answer has one clue of its own, or none if another continues in it.
spec fn is_clued(clues: [Clue], by_entry: Map<Entry, Answer>, entry: Entry) -> Bool {
  own = clues.count(clue => clue.entry == entry)
  own == 1 or (own == 0 and is_continued(clues, by_entry, entry))
}

// A link with no direction may be to either answer with its number.
spec fn is_in_grid(link: Link, by_entry: Map<Entry, Answer>) -> Bool {
  (link.direction != :down and by_entry.has(Entry { number: link.number, direction: :across }))
    or (link.direction != :across and by_entry.has(Entry { number: link.number, direction: :down }))
}

// A clue isn't blank, and every answer that it names is in the grid.
spec fn is_answered(clue: Clue, by_entry: Map<Entry, Answer>) -> Bool {
  (clue.html is not none or clue.has_image)
    and by_entry.has(clue.entry)
    and (every index in 0..clue.continued.size {
      by_entry.has(further_entry(clue, index, by_entry))
    })
    and every link in clue.references { is_in_grid(link, by_entry) }
}

pub spec fn are_matched(clues: [Clue], by_entry: Map<Entry, Answer>) -> Bool {
  (every entry, _ in by_entry { is_clued(clues, by_entry, entry) })
    and every clue in clues { is_answered(clue, by_entry) }
}

// An answer needs exactly one clue of its own, but can do without if another clue continues in it.
pub fn unclued_answers(clues: [Clue], by_entry: Map<Entry, Answer>) -> List<Fault> {
  claim result.is_empty() == every entry, _ in by_entry { is_clued(clues, by_entry, entry) }

  var counts = Map<Entry, Int>(), continued = Set<Entry>()
  for index, clue in clues {
    invariant every entry: Entry {
      (counts.get(entry) else 0) == clues[..index].count(done => done.entry == entry)
    }

    invariant every entry, _ in by_entry {
      continued.has(entry) == is_continued(clues[..index], by_entry, entry)
    }

    counts.increment(clue.entry)
    for links_done in 0..clue.continued.size {
      invariant every entry, _ in by_entry {
        continued.has(entry)
          == (is_continued(clues[..index], by_entry, entry)
            or any done in 0..links_done { further_entry(clue, done, by_entry) == entry })
      }

      continued.add(continuation(clue, links_done, by_entry))
    }
  }

  var faults = List<Fault>()
  for entry, answer in by_entry {
    count = counts.get(entry) else 0
    if count > 1 {
      faults.push(Fault { at: answer.start, message: "{entry} has {count} clues" })
    } else if count == 0 and not continued.has(entry) {
      faults.push(Fault { at: answer.start, message: "{entry} has no clue" })
    }
  }

  faults
}

pub fn clue_problems(clue: Clue, key: AnswerKey) -> List<Text> {
  claim if result.is_empty() { is_answered(clue, key.by_entry) }
  claim if is_answered(clue, key.by_entry) and not clue_details.has_details(clue) {
    result.is_empty()
  }

  entries = entries_of(clue, key.by_entry)
  var problems = if parts_of(entries, key.by_entry) is some(parts) {
    clue_details.problems(clue, parts, key)
  } else {
    missing = entries.filter(entry => not key.by_entry.has(entry))
    missing.map(entry => "{clue.place} is for {entry}, which isn't in the grid")
  }

  for link in clue.references {
    entry = resolve(link, clue, key.by_entry)
    if not key.by_entry.has(entry) { problems.push(missing_reference(clue, "{entry}")) }
  }

  if clue.is_blank() { problems.push("the clue for {clue.entry} is blank") }
  problems
}

pub fn missing_reference(clue: Clue, name: Str) -> Text {
  "the clue for {clue.entry} refers to {name}, which isn't in the grid"
}
