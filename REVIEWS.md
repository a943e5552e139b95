# Reviews

## 2027-01-06, at 91b5441
One small bug. I found no crash, no slow input, and no wrong number, bar or answer.

### Bug: a wrong `enumeration` passes if it has an en dash or a curly apostrophe
Input, with or without `--proofread`:

    {"version": "http://ipuz.org/v2", "kind": ["http://ipuz.org/crossword#1"],
     "dimensions": {"width": 3, "height": 1}, "puzzle": [[1, 0, 0]], "solution": [["C", "A", "T"]],
     "clues": {"Across": [{"number": 1, "clue": "Pet", "enumeration": "3–4"}]}}

**The right answer** is exit code 1, with `the clue for 1 Across is enumerated "3–4", but has 3 squares`. README.md covers `enumeration`, and leaves out only those in words. It also says that a length with an en dash is "checked as an `enumeration` is", and the clue "Pet (3–4)" does get that fault with `--proofread`. So does the `enumeration` "3-4", with a plain hyphen.

**The program** says "No faults." and exits with 0. It does add "Not checked: the enumeration in clue 1 in the Across list.", which is why the bug is small. The same happens with "1’5", with U+2011 as the hyphen, and with a no-break space after the comma of "3, 4". A word processor puts such characters in.

### Gaps for the owner to decide
I saw each of these. None counts as a bug, since README.md or NOTES.md gives it, or an owner could want it.
1. **Folding can hide where a misplaced block is.** In a draft with six squares that are "playable in the puzzle, but a block in the solution", five get no position. They're drawn with "?" and "!", just like the unfilled squares, so the drawing doesn't show which they are.
2. **Wrong numbers and labels never fold,** though the ticket makes no exception. A file that writes its blocks as "." without setting `block` gets a line of `is labeled ".", but no answer begins here` for each. This is the open question in NOTES.md.
3. **A given value need not fit its answer.** A square that's given as "X", with the solution `{"Across": "A", "Down": "X"}`, passes even if it's only in an Across answer. The solver starts with a wrong letter.
4. **`--proofread` misses some wrong mentions and lengths, with no warning.** With no 9 Down or 19 Down, and an answer of three squares, all of these pass: `See 9&ndash;Down`, `19&#150;Down`, `9-&shy;Down`, `<p>See</p><p>19-Down</p>`, `Pet (7).` and `Pet (7 )`. Also, no length, `enumeration` or `answer` is checked while its answer has an unsolved square.
5. **Some clues that show nothing pass,** despite rule 9: `<!-- to do -->`, `<img>` with no source, `&hairsp;`, and a blank Braille cell (U+2800).
6. **A row that's unfilled with dots passes.** `["C", ".", "."]` gets "No faults.", even with the `answer` "C" and the length "(1)".
7. **A solution's other members are dropped without a word.** `{"value": "A", "Across:Horizontal": "U"}` passes and is drawn as A, though a clue list may be named that way. So does one with a `Diagonal` value. Neither is named as not checked.

### What I tried
- 3,000 random grids of up to 8 by 8, with blocks, voids, bars from either grid, rebuses and planted mistakes, against a model of my own. The faults, their folding, the exit code and the proof sheet all matched, and so did the drawing's numbers, values and junctions.
- Answers, given values and enumerations in a dozen scripts, linked clues, styles on blocks and voids, wide characters and emoji, and clues that resemble lengths, mentions or HTML.
- Files that are cut short, doubled, wrapped, deeply nested, in UTF-16 or Latin-1, or that hold another puzzle in a clue. Links, pipes, odd file names, a closed or full output, and the program's own report as input.
- Grids of 500 by 500, a column of 200,000 squares, 200,000 styles or references, and a clue of 100 MB. Each took under a second.

## 2027-01-06, second review, at dd75e7c
The code is the same as above, so I looked elsewhere: mostly at linked clues, refusals and the command line. One small bug. I found no crash and no slow input.

### Bug: NEW YORK NEW YORK gets a false fault if its parts are given by number
Input, with or without `--proofread`:

    {"version": "http://ipuz.org/v2", "kind": ["http://ipuz.org/crossword#1"],
     "dimensions": {"width": 8, "height": 1}, "puzzle": [[1, 0, 0, "#", 2, 0, 0, 0]],
     "solution": [["N", "E", "W", "#", "Y", "O", "R", "K"]],
     "clues": {"Across": [{"numbers": [1, 2, 1, 2], "clue": "Sinatra song"}]}}

**The right answer** is "No faults." and exit code 0, with `1 NEW YORK NEW YORK` on the sheet. NOTES.md says that "A clue may name an answer twice, as NEW YORK NEW YORK needs", which the owner settled in a ticket. It also says that a number that one field repeats is two parts, and that a further number "runs the clue's own way if there's such an answer". Its one exception is "1/1". If that's meant for any return to a clue's first number, then this is a gap and not a bug, and NOTES.md should say that its own example needs directions.

**The program** exits with 1, and says `clue 1 in the Across list is for 1 Down, which isn't in the grid`, though the file names no Down answer. The sheet has `1 NEW YORK (not in the grid) YORK`. The `number` "1/2/1/2" does the same. The clue does pass if `continued` gives each part's direction, and so does `"numbers": [1, 2, 2]`.

If the grid also has a 1 Down, NO, that has no clue, the file gets "No faults.", and the sheet has `1 NEW YORK NO YORK`.

### Gaps for the owner to decide
I saw each of these. None counts as a bug, since README.md or NOTES.md gives it, or an owner could want it.
1. **Word breaks aren't checked, only their sum.** A clue with the `answer` "ICE CREAM", the `enumeration` "4,4" and the words "Treat (5,3)" passes `--proofread`. On three squares, the enumerations -3, "1.2" and "3,0" pass too.
2. **Two clues may each continue in the other.** If 1 Across is "See 2" and 2 Across is "See 1", each with a `continued`, the file passes with no real clue for either.
3. **A puzzle cell's unknown members are dropped without a word.** `{"cell": 0, "barred": "R"}`, with its bar outside `style`, passes and is drawn with no bar. It isn't named as not checked, though a misspelled member of a style is listed.
4. **A clue's `label` is ignored.** `{"number": 1, "label": "7"}` passes, and the sheet says 1. A solver whose app shows labels would see 7.
5. **An `answer` can't catch a wrong symbol in the grid.** "R%B" passes for R&B, "15" for 1.5, "12" for -12, and "A≠B" for A=B.
6. **The digit 0 can vanish with no fault,** unless `empty` is set. The alternatives `["0", "O"]` are drawn as just O, and a given "0" on a square whose solution is O passes and isn't listed.
7. **Damaged text passes as a solution:** "�", half of a surrogate pair, or an accent with no letter.
8. **Some refusals don't say where to look.** `"Down": null` gets `"clues.*": is needed`, and a second Across list gets "has a duplicate key in an object", with no key or position.

### What I tried
- 3,000 random barred grids with linked clues, against a model of my own. The clues named their parts in five ways, and had right and wrong answers, enumerations, lengths and `cells` from 0 or 1, over rebuses, alternatives and values for each direction. All 13,523 faults matched.
- 8,000 such files with up to four values swapped for wrong types, huge numbers or control characters. None crashed, or printed a control character in a report or a refusal.
- Clues that repeat or circle back to an answer, two sets of clues, given values that nearly match, solutions such as 1e999999999 and -0, byte order marks with wrappers, and a dozen command lines.
- Grids of 500 by 500 with `--proofread`, and with a style, alternatives or Hangul in every square. The worst took 2.4 seconds and about 340 MB, so README.md's "under a second" held only for the plain grid.
