// What's wrong with a puzzle, in the editor's words.
import json
import printf
import unicode
import ./grid { Position }

pub type Topic =
  | misnumbering   // The square's number in the file is wrong, missing or needless.
  | misplaced_gap  // It's playable in the puzzle, but a block or a void in the solution.
  | other

// `at` is none if the fault has no square.
pub data Fault { at: Position? = none, message: Text, topic: Topic = :other }

pub fn Fault.line(self) -> Text {
  if @at is some(at) { "{at}: {@message}" } else { @message }
}

// Those with no square come first, and then the rest in reading order.
pub fn in_reading_order(faults: [Fault]) -> List<Fault> {
  faults.sorted_by(fault => if fault.at is some(at) { (at.row, at.column) } else { (-1, -1) })
}

// This many alike faults, or more, are said once.
const min_to_fold = 6

// A fault on the list, and how many that are like it were left off.
pub data Listed { fault: Fault, others: Size = 0 }

pub fn Listed.line(self) -> Text {
  line = @fault.line()
  if @others == 0 { line } else { "{line} (and {@others.with_commas()} more like it)" }
}

// A misnumbering or a misplaced gap is always reported by its position, since the drawing shows
// neither the file's numbers nor the solution's blocks and voids.
fn Fault.can_fold(self) -> Bool { @at is not none and @topic == :other }

// What's printed after the position.
fn Fault.words(self) -> Text { printf.replace_control_chars(@message) }

// The fault is at a square, isn't about its number or a gap, and is printed with these words.
spec fn repeats(fault: Fault, words: Str) -> Bool {
  fault.at is not none and fault.topic == :other and fault.words() == words
}

// How many faults are like this one, counting itself, or 0 if it can't be like any.
spec fn alike_count(faults: [Fault], fault: Fault) -> Int {
  if repeats(fault, fault.words()) {
    faults.count(other => repeats(other, fault.words()))
  } else {
    0
  }
}

// The faults in the same order, with just the first of each large set that's alike.
pub fn fold_repeats(faults: [Fault]) -> List<Listed> {
  // Those that are listed, and those that are counted, add up to all of them.
  claim result.sum(entry => 1 + entry.others) == faults.size

  // A fault is only left off if one with the same words is listed.
  claim every fault in faults {
    any entry in result { entry.fault.words() == fault.words() }
  }

  // Five or fewer are all listed, as is each misnumbering, misplaced gap and fault with no square.
  claim every fault in faults {
    if alike_count(faults, fault) <= 5 { result.has(Listed { fault, others: 0 }) }
  }

  // Nothing is made up, and one of six or more counts all the others that are like it.
  claim every entry in result {
    alike = alike_count(faults, entry.fault)
    faults.has(entry.fault) and entry.others == if alike >= 6 { alike - 1 } else { 0 }
  }

  var counts = Map<Text, Int>()
  for done, fault in faults {
    invariant every words: Text {
      (counts.get(words) else 0) == faults[..done].count(other => repeats(other, words))
    }

    if fault.can_fold() { counts.increment(fault.words()) }
  }

  var listed = List<Listed>()
  var firsts = Map<Text, Size>()  // Where each large set is on the list.
  for done, fault in faults {
    invariant listed.sum(entry => 1 + entry.others) == done
    invariant every words, first in firsts {
      first < listed.size
        and repeats(listed[first].fault, words)
        and (counts.get(words) else 0) >= 6
        and 1 + listed[first].others == faults[..done].count(other => repeats(other, words))
    }

    invariant every words: Text {
      if (counts.get(words) else 0) >= 6 and not firsts.has(words) {
        faults[..done].count(other => repeats(other, words)) == 0
      }
    }

    invariant every index, entry in listed {
      faults.has(entry.fault)
        and if alike_count(faults, entry.fault) >= 6 {
          firsts.get(entry.fault.words()) == index
        } else {
          entry.others == 0
        }
    }

    invariant every earlier in faults[..done] {
      if alike_count(faults, earlier) >= 6 {
        firsts.has(earlier.words())
      } else {
        listed.has(Listed { fault: earlier, others: 0 })
      }
    }

    words = fault.words()
    if not fault.can_fold() or counts[words] < min_to_fold {
      listed.push(Listed { fault })
    } else if firsts.get(words) is some(first) {
      listed[first].others += 1
    } else {
      firsts[words] = listed.size
      listed.push(Listed { fault })
    }
  }

  listed
}

const max_excerpt_graphemes = 40

// One grapheme may have any number of accents, and an excerpt may be repeated for every clue.
const max_excerpt_bytes = 400

// Enough of a value from the file to recognize it by in a message.
pub fn excerpt(text: Str) -> Text {
  claim result.size <= max_excerpt_bytes + "…".size

  start = unicode.first_graphemes(text.first_bytes(max_excerpt_bytes), max_excerpt_graphemes)
  if start.size == text.size { text } else { "{start}…" }
}

pub fn quoted(text: Str) -> Text { json.quote(excerpt(text)) }

expect quoted("A") == `"A"`
expect excerpt("é".repeat(40)) == "é".repeat(40)
expect excerpt("é".repeat(41)) == "é".repeat(40) + "…"
expect excerpt("e" + "\u{301}".repeat(1000)) == "e" + "\u{301}".repeat(199) + "…"
