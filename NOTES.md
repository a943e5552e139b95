# Notes

## Open questions
- **Should an `enumeration` or an `answer` be read as HTML too?** Here only a clue's text is, and rule 15 is taken that way. So the `enumeration` "3&ndash;4" is named as not checked, "1&#8211;2" is three numbers, and the `answer` "ONE&ndash;SIDED" doesn't fit ONESIDED.

## Rules that must always hold
1. No answer runs through a block, a void or a bar, whichever neighbor declares the bar, and none stops short of one or of the edge.
2. The numbers go 1, 2, 3 in reading order, on just those squares where an answer of two or more squares begins.
3. Every square whose number in the file is wrong, missing or needless is reported by its position, and no other is.
4. A puzzle never passes with an answer that has no clue, or a clue that has no answer.
5. A puzzle never passes with a playable square that has no solution, or with a block or a void that's in only one grid.
6. A cell that's written as an object is checked like a plain one, and its value and style show in what's printed.
7. No file crashes the command, or sends control characters to my terminal.
8. A puzzle never passes with a playable square whose only solution is a mark, or a "?" that its `charset` doesn't have.
9. A puzzle never passes with a clue that shows the solver nothing. README.md says what counts as showing.
10. With `--proofread`, a puzzle never passes with a length that doesn't fit or a mention of an answer that isn't in the grid, and it keeps every fault that it has without the option.
11. The proof sheet leaves out no answer, and has each numbered clue just once, beside its own answer.
12. The faults that are listed, and those counted as "more like it", add up to the number on the first line.
13. A fault is only left off the list if one with the same words is on it.
14. A clue never stands for an answer that it doesn't name.
15. Whether an enumeration, a length or a mention passes doesn't depend on which of README.md's ways its hyphens, apostrophes and spaces are written.
16. Every playable square that's a block or a void in the solution is reported by its position.

## Other rules
- Rows and columns count from 1 at the top left. Faults with no square come first, and the rest follow in reading order.
- Faults' words are compared as they're printed, so two that differ only in what was cut from a quoted value, or in a character that's shown as "�", are alike. The count of the others has commas, as the first line's has: "(and 1,199 more like it)".
- A square that's missing from a short row of the solution isn't a void there, so six or more of those are said once. So are squares that are a block or a void in the puzzle, but something else in the solution.
- A number and the same digits in a string mean the same, except that only a number is compared with a mark by its value. A text with nothing visible in it, such as spaces or control characters, is empty.
- "0" in the solution is empty, as 0 is. A puzzle that needs the digit has to set `empty` to something else.
- A value that's exactly a mark is that mark, even if it's also a miswriting of the other. A mark that has spaces at its own ends has to be written exactly. Where the `charset` has "?", " ?" is the value "?", without its space.
- A bar that only the solution grid declares splits an answer.
- A square that's in no answer is no fault. It gets no number, and still needs a solution.
- A given value on a block or a void is listed below the drawing, and passes.
- Clues are matched with the numbers that the grid implies, and not with the file's. A clue with no answer is reported at the square that should have its number, or else the one that does, and always with its place in its list.
- An answer has exactly one clue of its own, or none if another clue continues in it. A clue needs a text or an image.
- A numeric reference in a clue is the Unicode character with that number, so "&#133;" is a control character and not an ellipsis. One with no ";", with a tag inside it, or whose number is no character is visible.
- A clue that only a browser would hide isn't blank: `<!-- to do -->`, `&hairsp;` and an `<img>` with no source all pass. `</img>` isn't an image, so a clue of just that is blank. `</br>` is a space, as `<br>` is.
- A further number with no direction, as in "1/5", runs the clue's own way if there's such an answer, and otherwise the other way. Only a second part that repeats the first number is different: "1/1" and "1/1/3" begin with both answers from square 1, and are a fault if only one begins there. An entry of `continued` that can't be read is a fault, and doesn't count as a part.
- A linked clue may name its parts in `number`, `numbers` and `continued` at once. It begins where `number` does, and the rest are in the order of the last of those that names them all. A number that one field repeats is two parts.
- A clue may name an answer twice, as NEW YORK NEW YORK needs. The answer's letters then count twice.
- A reference with no direction may be to either answer with its number. If there are two, the proof sheet shows the one that runs the clue's own way.
- A clue's `answer` is compared without case, spaces, punctuation or accents. A vowel sign, as in Hindi or Thai, and a Japanese voicing mark aren't accents. A given value is compared without case, but by no language's own rules, so a Turkish ı isn't I.
- An enumeration may count either squares or letters, where a square holds several. The letters may be those of any choice of alternatives.
- An `enumeration` may also have any ASCII but a letter around its numbers, as in "(3/4)". One with any other character that a length can't have, such as an em dash or ‘, is named as not checked.
- For word breaks, a letter that's compared as two, such as ß, counts as two. So breaks go unchecked where the grid has it in one square. A Hangul syllable, or a letter with its vowel sign or voicing mark, counts as one.
- If its squares' alternatives let an answer's length vary by over 100 letters, a clue's `answer` or `enumeration` is a fault that says it can't be checked.
- A clue's `cells` are a column and then a row. They count from 0 if most of the file's do, and otherwise from 1. A linked clue may list all of its squares, or just its first answer's.
- The numbers of a length or a mention are in the digits 0 to 9, but a letter or digit of any script that touches a mention spoils it. An apostrophe may be ' or ’, and "and" and "or" may be in any case. "17-23-Across" is two mentions. A number that's too large for any grid is still a mention.
- A clue's faults from proofreading follow its others: first its length's, and then its mentions'. It already has a fault if it has one in the very same words, so a wrong `enumeration` of "3,4" and a length of "(3, 4)" are two faults.
- On the proof sheet, an answer's 100 characters are Unicode code points, and each answer of a linked clue is cut by itself. A clue has no line if its `number` or any of its `numbers` can't be read.
- A grid that doesn't match the dimensions is a fault, and is then checked as it's written. What's missing from a short row of the puzzle counts as a void.
- A fault quotes at most 40 characters, and 400 bytes, of a value from the file.
- A cell that can't be read is a fault, and counts as playable and empty. A style that isn't defined, or bars other than T, R, B and L, are faults and have no effect.
- A file with a repeated key in an object, or with the same mark for `block` and `empty`, is refused.
- In the drawing, A/B shows alternatives and A→B↓ a value for each direction. A value of over 8 columns is cut short, and listed in full below. So is a value on a block or a void, which isn't drawn. One that has a space at either end, or one of the drawing's marks, such as "(A)" or "?", is drawn and also listed. Control characters are replaced.
- A solution's `value` serves each direction for which the cell has no `Across` or `Down`. If it has both, the value is only listed below the drawing. So are the value and style of a solution that lies outside the puzzle's rows.
- A column is widened if a square's number and value would hide its shading.
