# Notes

## Open questions
- **Does a bar that only the solution grid declares split an answer?** Here it does, since a cell keeps its style in either grid.
- **Is "0" in the solution a digit or an empty square?** ipuz's default mark for an empty square is 0, and files write it both as 0 and as "0". Here both are empty, so that a missing solution is never passed. A puzzle that needs the digit has to set `empty` to something else.
- **Is a square that belongs to no answer a fault?** The spec doesn't list it, so it isn't. It gets no number, and still needs a solution.

## Rules that must always hold
1. No answer runs through a block, a void or a bar, whichever neighbor declares the bar, and none stops short of one or of the edge.
2. The numbers go 1, 2, 3 in reading order, on just those squares where an answer of two or more squares begins.
3. Every square whose number in the file is wrong, missing or needless is reported by its position, and no other is.
4. A puzzle never passes with an answer that has no clue, or a clue that has no answer.
5. A puzzle never passes with a playable square that has no solution, or with a block or a void that's in only one grid.
6. A cell that's written as an object is checked like a plain one, and its value and style show in what's printed.
7. No file crashes the command, or sends control characters to my terminal.
