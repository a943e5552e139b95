# Notes

## Rules that must always hold
1. No answer runs through a block, a void or a bar, whichever neighbor declares the bar, and none stops short of one or of the edge.
2. The numbers go 1, 2, 3 in reading order, on just those squares where an answer of two or more squares begins. Every square whose number in the file is wrong, missing or needless is reported by its position, and no other is.
3. A puzzle never passes with an answer that has no clue, or a clue that has no answer, and a clue never stands for an answer that it doesn't name.
4. A puzzle never passes with a playable square that has no solution, or with a block or a void that's in only one grid. A mark isn't a solution, and nor is a "?" that the `charset` doesn't have. Every playable square that's a block or a void in the solution is reported by its position.
5. A puzzle never passes with a clue that shows the solver nothing. README.md says what counts as showing.
6. A cell that's written as an object is checked like a plain one, and its value and style show in what's printed.
7. With `--proofread`, a puzzle never passes with a length that doesn't fit or a mention of an answer that isn't in the grid, and it keeps every fault that it has without the option.
8. Whether an enumeration, a length or a mention passes doesn't depend on which of README.md's ways its hyphens, apostrophes and spaces are written.
9. The proof sheet leaves out no answer, and has each numbered clue just once, beside its own answer.
10. A fault is only left off the list if one with the same words is on it. Those that are listed, and those counted as "more like it", add up to the number on the first line.
11. No file crashes the command, or sends control characters to the terminal.

## Other rules

### Reading a file
- A file with a repeated key in an object, or with the same mark for `block` and `empty`, is refused.
- A number and the same digits in a string mean the same, except that only a number is compared with a mark by its value. A text with nothing visible in it, such as spaces or control characters, is empty.
- A value that's exactly a mark is that mark, even if it's also a miswriting of the other. A mark that has spaces at its own ends has to be written exactly. Where the `charset` has "?", " ?" is the value "?", without its space.
- A cell that can't be read is a fault, and counts as playable and empty. A style that isn't defined, or bars other than T, R, B and L, are faults and have no effect.

### The grid
- A grid that doesn't match the dimensions is still checked as it's written. What's missing from a short row counts as a void in the puzzle, but not in the solution.
- A square that's in no answer is no fault. It gets no number, and still needs a solution.
- A solution's `value` serves each direction for which the cell has no `Across` or `Down`.
- A given value's case is ignored by no language's own rules, so a Turkish ı isn't I. One on a block or a void passes.

### Clues and their answers
- Clues are matched with the numbers that the grid implies, and not with the file's. A clue with no answer is reported at the square that should have its number, or else the one that does, and always with its place in its list.
- A further number with no direction, as in "1/5", runs the clue's own way if there's such an answer, and otherwise the other way. Only a second part that repeats the first number is different: "1/1" and "1/1/3" begin with both answers from square 1, and are a fault if only one begins there.
- A linked clue may name its parts in `number`, `numbers` and `continued` at once. It begins where `number` does, and the rest are in the order of the last of those that names them all. An entry of `continued` that can't be read is a fault, and doesn't count as a part.
- A number that one field repeats is two parts, so a clue may name an answer twice, as NEW YORK NEW YORK needs. The answer's letters then count twice.
- A reference with no direction may be to either answer with its number. If there are two, the proof sheet shows the one that runs the clue's own way.

### A clue's `answer`, `enumeration` and `cells`
- Only a clue's text is HTML, and an `enumeration` or an `answer` is taken as it's written. So the enumeration `3&ndash;4` is named as not checked, `1&#8211;2` is three numbers, and the answer `ONE&ndash;SIDED` doesn't fit ONESIDED.
- An `answer` is compared without case, spaces, punctuation or accents. A vowel sign, as in Hindi or Thai, and a Japanese voicing mark aren't accents.
- The letters that an enumeration counts may be those of any choice of alternatives. If those let an answer's length vary by over 100 letters, a clue's `answer` or `enumeration` is a fault that says it can't be checked.
- An `enumeration` may have any ASCII but a letter around its numbers, as in "(3/4)". One with any other character that a length can't have, such as an em dash or ‘, is named as not checked.
- For word breaks, a letter that's compared as two, such as ß, counts as two. So breaks go unchecked where the grid has it in one square. A Hangul syllable, or a letter with its vowel sign or voicing mark, counts as one.
- A clue's `cells` are a column and then a row. They count from 0 if most of the file's do, and otherwise from 1. A linked clue may list all of its squares, or just its first answer's.

### A clue's text
- A numeric reference is the Unicode character with that number, so `&#133;` is a control character and not an ellipsis. One with no ";", with a tag inside it, or whose number is no character is visible.
- A clue that only a browser would hide isn't blank: `<!-- to do -->`, `&hairsp;` and an `<img>` with no source all pass. `</img>` isn't an image, so a clue of just that is blank. `</br>` is a space, as `<br>` is.
- The numbers of a length or a mention are in the digits 0 to 9, but a letter or digit of any script that touches a mention spoils it. An apostrophe may be ' or ’, and "and" and "or" may be in any case. "17-23-Across" is two mentions. A number that's too large for any grid is still a mention.

### The report
- Rows and columns count from 1 at the top left. Faults with no square come first, and the rest follow in reading order.
- A fault quotes at most 40 characters, and 400 bytes, of a value from the file.
- Faults' words are compared as they're printed, so two that differ only in what was cut from a quoted value, or in a character that's shown as "�", are alike. The count of the others has commas, as the first line's has: "(and 1,199 more like it)".
- A clue's faults from proofreading follow its others: first its length's, and then its mentions'. It already has a fault if it has one in the very same words, so a wrong `enumeration` of "3,4" and a length of "(3, 4)" are two faults.
- In the drawing, A/B shows alternatives and A→B↓ a value for each direction. Control characters are replaced. A column is widened if a square's number and value would hide its shading.
- A value of over 8 columns is cut short, and listed in full below the drawing. One that has a space at either end, or one of the drawing's marks, such as "(A)" or "?", is drawn and also listed.
- These are only listed below the drawing: a solution or a given value on a block or a void, the `value` of a cell that has both `Across` and `Down`, and the value and style of a solution that lies outside the puzzle's rows.
- On the proof sheet, an answer's 100 characters are Unicode code points, and each answer of a linked clue is cut by itself. A clue has no line if its `number` or any of its `numbers` can't be read.
