# Reviews

## 2027-01-06, at 91b5441
One small bug. I found no crash, no slow input, and no wrong number, bar or answer.

### Bug: a wrong `enumeration` passes if it has an en dash or a curly apostrophe
Input, with or without `--proofread`:

    {"version": "http://ipuz.org/v2", "kind": ["http://ipuz.org/crossword#1"],
     "dimensions": {"width": 3, "height": 1}, "puzzle": [[1, 0, 0]], "solution": [["C", "A", "T"]],
     "clues": {"Across": [{"number": 1, "clue": "Pet", "enumeration": "3–4"}]}}

**The right answer** is exit code 1, with `the clue for 1 Across is enumerated "3–4", but has 3 squares`. README.md covers `enumeration`, and leaves out only those in words. It also says that a length with an en dash is "checked as an `enumeration` is", and the clue "Pet (3–4)" does get that fault with `--proofread`. So does the `enumeration` "3-4", with a plain hyphen.

**The program** says "No faults." and exits with 0. It does add "Not checked: the enumeration in clue 1 in the Across list.", which is why the bug is small. The same happens with "1’5", with U+2011 as the hyphen, and with a no-break space after the comma of "3, 4". A word processor puts such characters in.

### Gaps for the owner to decide
I saw each of these. None counts as a bug, since README.md or NOTES.md gives it, or an owner could want it.
1. **Folding can hide where a misplaced block is.** In a draft with six squares that are "playable in the puzzle, but a block in the solution", five get no position. They're drawn with "?" and "!", just like the unfilled squares, so the drawing doesn't show which they are.
2. **Wrong numbers and labels never fold,** though the ticket makes no exception. A file that writes its blocks as "." without setting `block` gets a line of `is labeled ".", but no answer begins here` for each. This is the open question in NOTES.md.
3. **A given value need not fit its answer.** A square that's given as "X", with the solution `{"Across": "A", "Down": "X"}`, passes even if it's only in an Across answer. The solver starts with a wrong letter.
4. **`--proofread` misses some wrong mentions and lengths, with no warning.** With no 9 Down or 19 Down, and an answer of three squares, all of these pass: `See 9&ndash;Down`, `19&#150;Down`, `9-&shy;Down`, `<p>See</p><p>19-Down</p>`, `Pet (7).` and `Pet (7 )`. Also, no length, `enumeration` or `answer` is checked while its answer has an unsolved square.
5. **Some clues that show nothing pass,** despite rule 9: `<!-- to do -->`, `<img>` with no source, `&hairsp;`, and a blank Braille cell (U+2800).
6. **A row that's unfilled with dots passes.** `["C", ".", "."]` gets "No faults.", even with the `answer` "C" and the length "(1)".
7. **A solution's other members are dropped without a word.** `{"value": "A", "Across:Horizontal": "U"}` passes and is drawn as A, though a clue list may be named that way. So does one with a `Diagonal` value. Neither is named as not checked.

### What I tried
- 3,000 random grids of up to 8 by 8, with blocks, voids, bars from either grid, rebuses and planted mistakes, against a model of my own. The faults, their folding, the exit code and the proof sheet all matched, and so did the drawing's numbers, values and junctions.
- Answers, given values and enumerations in a dozen scripts, linked clues, styles on blocks and voids, wide characters and emoji, and clues that resemble lengths, mentions or HTML.
- Files that are cut short, doubled, wrapped, deeply nested, in UTF-16 or Latin-1, or that hold another puzzle in a clue. Links, pipes, odd file names, a closed or full output, and the program's own report as input.
- Grids of 500 by 500, a column of 200,000 squares, 200,000 styles or references, and a clue of 100 MB. Each took under a second.
