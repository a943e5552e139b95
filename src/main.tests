// These tests run the real main on a simulated machine.
import server/scenarios { CommandResult, run_command, start_command }
import ./helpers { file_of, ring_drawing, ring_file, row_file }

const one_block = file_of(1, 1, `"puzzle": [["#"]], "solution": [["#"]]`)

const drawn = "    1\n  ┌───┐\n  │███│\n1 │███│\n  └───┘"

fn with_tool(scene: fn()) {
  scenarios.run(main, autostart: false, files: [("sound.ipuz", one_block)], scene)
}

// Runs the command on a file, which has to give the same result by its name as on standard input.
fn run_with(options: Str, file: [u8]) -> CommandResult {
  var ended = CommandResult {}
  scenarios.run(main, autostart: false, files: [("puzzle.ipuz", file)], () => {
    ended = run_command("{options} puzzle.ipuz")
    expect run_command("{options} -", input: file) == ended
  })

  ended
}

pub fn run_check(file: [u8]) -> CommandResult { run_with("", file) }
pub fn run_proofread(file: [u8]) -> CommandResult { run_with("--proofread", file) }

// How the command ends when it prints this report.
pub fn sound(text: Str) -> CommandResult { CommandResult { exit_code: 0, stdout: "{text}\n" } }
pub fn faulty(text: Str) -> CommandResult { CommandResult { exit_code: 1, stdout: "{text}\n" } }

test "a sound crossword exits with 0, from a file or standard input" with scenarios {
  with_tool(() => {
    expect run_command("sound.ipuz") == sound("No faults.\n\n{drawn}")
    expect run_command("-", input: one_block) == run_command("sound.ipuz")
  })
}

const sample: [u8] = embed "../samples/sound.ipuz"

test "the sample is sound, and all of it is drawn" with scenarios {
  expect run_check(sample) == sound("""
    No faults.

        1   2   3   4
      ┌───┬───┬───┬───┐
      │1  │   │2  │3  │
    1 │(S)│ T │ A │ R │
      ├───┼───┼───┼───┤
      │   │███│4*░│*  │
    2 │ E │███│░T░│ O │
      ├───┼───╁───┼───┤
      │5  │6  ┃7  │░░░│
    3 │ A │ M ┃ E │░D░│
      ├───┼───╀───┴───┘
      │8  │   │
    4 │ S │ O │
      └───┴───┘
    ( ) circled   ░ highlighted or colored   * see below
    * row 2, column 3: style "gold"
    * row 2, column 4: given "O"
    * style "gold": color "FFD700"
    """)
}

test "what wasn't checked is named, and isn't a fault" with scenarios {
  file = one_block.replace(`"puzzle"`, `"saved": [["#"]], "clues": {"Diagonal": []}, "puzzle"`)
  expect run_check(file)
    == sound("No faults.\n\nNot checked: the \"Diagonal\" clues, \"saved\".\n\n{drawn}")
}

test "a faulty crossword exits with 1" with scenarios {
  expect run_check(file_of(1, 1, `"puzzle": [["#"]]`))
    == faulty("1 fault:\n  the file has no solution grid\n\n{drawn}")
}

test "what can't be checked exits with 2" with scenarios {
  with_tool(() => {
    expect run_command("x")
      == CommandResult { exit_code: 2, stderr: "ipuzcheck: \"x\": no such file or folder\n" }
    expect run_command("-", input: `{}`) == CommandResult {
      exit_code: 2,
      stderr: "ipuzcheck: standard input: \"version\": is needed\n",
    }

    expect run_command("").exit_code == 2
    expect run_command("--help").stdout.contains("usage")
  })
}

test "a refusal prints no control character from the file" with scenarios {
  text = `"\u001b[2J\n\u009b\u202e"`
  file = each(
    one_block.replace(`"http://ipuz.org/v2"`, text),
    one_block.replace(`"http://ipuz.org/crossword#1"`, text),
    one_block.replace(`"puzzle"`, "\"block\": {text}, \"empty\": {text}, \"puzzle\""),
    one_block.replace(`"puzzle"`, `"clues": {"Down:\u001b[2J\u009b": 5}, "puzzle"`),
    "\u{1b}[2J",
  )
  with_tool(() => {
    refused = run_command("-", input: file)
    expect refused.exit_code == 2 and refused.stdout == ""
    expect refused.stderr.char_list().filter(c => c.is_unsafe_to_print()) == ['\n']
  })
}

test "a reader that goes away ends the tool with 141" with scenarios {
  with_tool(() => {
    process = start_command("sound.ipuz")
    process.close_output()
    expect process.wait_for_exit(1m) == 141
  })
}

test "a half-filled grid doesn't pass" with scenarios {
  expect run_check(row_file([`"C"`, `"?"`, `"?"`])) == faulty("""
    2 faults:
      row 1, column 2: has no solution
      row 1, column 3: has no solution

        1   2   3
      ┌───┬───┬───┐
      │1  │!  │!  │
    1 │ C │ ? │ ? │
      └───┴───┴───┘
    ? no solution   ! fault
    """)
}

test "a question mark is a value if the charset has it" with scenarios {
  expect run_check(row_file([`"C"`, `"?"`, `"T"`], more: `, "charset": "ACT?"`)) == sound("""
    No faults.

    Not checked: "charset".

        1   2   3
      ┌───┬───┬───┐
      │1  │*  │   │
    1 │ C │ ? │ T │
      └───┴───┴───┘
    * see below
    * row 1, column 2: solution "?"
    """)
}

test "no other placeholder is guessed at" with scenarios {
  expect run_check(row_file([`"-"`, `"."`, `"??"`, `"A?"`, `"0.0"`])) == sound("""
    No faults.

        1   2   3   4   5
      ┌───┬───┬───┬───┬───┐
      │1  │   │*  │*  │   │
    1 │ - │ . │?? │A? │0.0│
      └───┴───┴───┴───┴───┘
    * see below
    * row 1, column 3: solution "??"
    * row 1, column 4: solution "A?"
    """)
}

test "a slightly miswritten mark isn't a letter" with scenarios {
  expect run_check(row_file([`"C"`, `" 0"`, `0.0`, `"T"`, `"# "`])) == faulty("""
    3 faults:
      row 1, column 2: has no solution
      row 1, column 3: has no solution
      row 1, column 5: is playable in the puzzle, but a block in the solution

        1   2   3   4   5
      ┌───┬───┬───┬───┬───┐
      │1  │!  │!  │   │!  │
    1 │ C │ ? │ ? │ T │ ? │
      └───┴───┴───┴───┴───┘
    ? no solution   ! fault
    """)
}

test "a question mark is empty in a list or an object, and with a space beside it" with scenarios {
  squares: List<Text> = [
    `["C", "?"]`,
    `{"value": " ?", "style": {"shapebg": "circle"}}`,
    `{"Across": "?"}`,
  ]
  expect run_check(row_file(squares, more: `, "charset": "ACT"`)) == faulty("""
    2 faults:
      row 1, column 2: has no solution
      row 1, column 3: has no solution

    Not checked: "charset".

        1   2   3
      ┌───┬───┬───┐
      │1  │!  │!  │
    1 │ C │(?)│ ? │
      └───┴───┴───┘
    ( ) circled   ? no solution   ! fault
    """)
}

fn two_by_two(across: Str, down: Str) -> Text {
  file_of(2, 2, """
    "puzzle": [[1, 2], [3, 0]], "solution": [["A", "T"], ["N", "O"]],
    "clues": \{"Across": {across}, "Down": {down}}
    """)
}

test "a clue whose HTML shows nothing is blank" with scenarios {
  across = `[[1, "&nbsp;"], [3, "<i></i>"]]`
  down = `[[1, "<B> &#160;</B><br/>"], {"number": 2, "clue": "&#x200B;&shy;"}]`
  expect run_check(two_by_two(across, down)) == faulty("""
    4 faults:
      row 1, column 1: the clue for 1 Across is blank
      row 1, column 1: the clue for 1 Down is blank
      row 1, column 2: the clue for 2 Down is blank
      row 2, column 1: the clue for 3 Across is blank

        1   2
      ┌───┬───┐
      │1! │2! │
    1 │ A │ T │
      ├───┼───┤
      │3! │   │
    2 │ N │ O │
      └───┴───┘
    ! fault
    """)
}

test "a clue that's an image, or only looks like a tag, isn't blank" with scenarios {
  across = `[[1, "<3"], [3, "&#60;i&#62;"]]`
  down = `[[1, "<IMG src=\"an.png\">"], {"number": 2, "clue": "<i"}]`
  expect run_check(two_by_two(across, down)) == sound("""
    No faults.

        1   2
      ┌───┬───┐
      │1  │2  │
    1 │ A │ T │
      ├───┼───┤
      │3  │   │
    2 │ N │ O │
      └───┴───┘
    """)
}

test "the sheet shows linked clues, mentions and references" with scenarios {
  clues = """
    \{"Across": [
      \{"number": 1, "clue": "Sorrow of a pet that lost its 2-Down? (3, 3)",
       "continued": [\{"number": 3, "direction": "Across"}]}],
     "Down": [
      [1, "Dairy animal (3)"],
      \{"number": 2, "clue": "Digit that a 1 down lacks",
       "references": [\{"number": 1, "direction": "Across"}, \{"number": 1, "direction": "Down"}]}]}
    """
  expect run_proofread(ring_file(clues)) == sound("""
    No faults.

    {ring_drawing()}

    Across:
      1 CAT WOE: Sorrow of a pet that lost its 2-Down? (3, 3)
        2 Down: TOE
      3 WOE: (see 1 Across)
    Down:
      1 COW: Dairy animal (3)
      2 TOE: Digit that a 1 down lacks
        1 Down: COW
        1 Across: CAT
    """)
}

test "a wrong length or mention is a fault, and so is a bare length" with scenarios {
  clues = """
    \{"Across": [[1, "Pet (7)"], [3, "See 19-Down, and 19-Down again"]],
     "Down": [[1, "Dairy animal"], [2, "<b>(3)</b>"]]}
    """
  expect run_proofread(ring_file(clues)) == faulty("""
    3 faults:
      row 1, column 1: the clue for 1 Across is enumerated "7", but has 3 squares
      row 1, column 3: the clue for 2 Down has only a length
      row 3, column 1: the clue for 3 Across refers to 19 Down, which isn't in the grid

    {ring_drawing(faulty: [1, 2, 3])}

    Across:
      1 CAT: Pet (7)
      3 WOE: See 19-Down, and 19-Down again
    Down:
      1 COW: Dairy animal
      2 TOE: (3)
    """)
}

test "without --proofread, a clue's words aren't checked" with scenarios {
  clues = """
    \{"Across": [[1, "Pet (7)"], [3, "See 19-Down, and 19-Down again"]],
     "Down": [[1, "Dairy animal"], [2, "<b>(3)</b>"]]}
    """
  expect run_check(ring_file(clues)) == sound("""
    No faults.

    {ring_drawing()}
    """)
}

test "mentions may share a direction, and other forms aren't guessed at" with scenarios {
  clues = """
    \{"Across": [
      [1, "Hit of the year (1975)"],
      \{"number": 3, "clue": "After 8&nbsp;DOWN (1-2)",
       "references": [\{"number": 8, "direction": "Down"}]}],
     "Down": [
      [1, "Theme of 3-, 2- and 1‑Across"],
      [2, "See 19, 19d, B9 Down or 9 downs (7, 2 words)"]]}
    """
  expect run_proofread(ring_file(clues)) == faulty("""
    2 faults:
      row 1, column 1: the clue for 1 Down refers to 2 Across, which isn't in the grid
      row 3, column 1: the clue for 3 Across refers to 8 Down, which isn't in the grid

    {ring_drawing(faulty: [1, 3])}

    Across:
      1 CAT: Hit of the year (1975)
      3 WOE: After 8 DOWN (1-2)
    Down:
      1 COW: Theme of 3-, 2- and 1‑Across
        3 Across: WOE
        1 Across: CAT
      2 TOE: See 19, 19d, B9 Down or 9 downs (7, 2 words)
    """)
}

test "a length may count squares or letters, and the sheet shows whole values" with scenarios {
  clues = """
    \{"Across": [[1, "By its letters (5)"], [3, "Unfinished (9)"]],
     "Down": [[1, "By its squares (3)"], [2, "By neither (2,2)"]]}
    """
  solution = `[[{"Across": "C", "Down": "N"}, ["A", "U"], "TER"], ["O", "#", "S"], ["W", "?", "E"]]`
  expect run_proofread(ring_file(clues, solution)) == faulty("""
    2 faults:
      row 1, column 3: the clue for 2 Down is enumerated "2,2", but has 3 squares
      row 3, column 2: has no solution

        1    2   3
      ┌────┬───┬───┐
      │1   │   │2! │
    1 │C→N↓│A/U│TER│
      ├────┼───┼───┤
      │    │███│   │
    2 │ O  │███│ S │
      ├────┼───┼───┤
      │3   │!  │   │
    3 │ W  │ ? │ E │
      └────┴───┴───┘
    ? no solution   ! fault

    Across:
      1 C[A/U]TER: By its letters (5)
      3 W?E: Unfinished (9)
    Down:
      1 NOW: By its squares (3)
      2 TERSE: By neither (2,2)
    """)
}

test "the sheet has stray, blank, repeated and missing clues" with scenarios {
  clues = """
    \{"Across": [[10, "Stray"], [3, "Second try"], [1, "&nbsp;"], [3, "First try"]],
     "Down": [[1, "Dairy animal"]]}
    """
  expect run_proofread(ring_file(clues)) == faulty("""
    4 faults:
      clue 1 in the Across list is for 10 Across, which isn't in the grid
      row 1, column 1: the clue for 1 Across is blank
      row 1, column 3: 2 Down has no clue
      row 3, column 1: 3 Across has 2 clues

    {ring_drawing(faulty: [1, 2, 3])}

    Across:
      1 CAT: (blank)
      3 WOE: Second try
      3 WOE: First try
      10 (not in the grid): Stray
    Down:
      1 COW: Dairy animal
      2 TOE: (no clue)
    """)
}

test "the sheet has a clue's words without their HTML" with scenarios {
  clues = """
    \{"Across": [
      [1, " <i>Tom</i> &amp; Jerry&#39;s<br/>Tom,\\n  e.g.&nbsp;"],
      \{"number": 3, "clue": "(3)", "image": "sad.png"}],
     "Down": [
      [1, "<IMG src=\\"cow.png\\"> at a caf&eacute; &lt;b&gt; &amp;lt;"],
      [2, "Not 1-<b>Across</b> (<i>3</i>)"]]}
    """
  expect run_proofread(ring_file(clues)) == sound("""
    No faults.

    {ring_drawing()}

    Across:
      1 CAT: Tom & Jerry's Tom, e.g.
      3 WOE: [image] (3)
    Down:
      1 COW: [image] at a caf&eacute; <b> &lt;
      2 TOE: Not 1-Across (3)
        1 Across: CAT
    """)
}

test "a linked clue's length is that of all its answers" with scenarios {
  members = """
    "puzzle": [[1, \{"cell": 0, "style": \{"barred": "R"}}, 2, 0, 0]],
    "solution": [["A", "M", "T", "O", "O"]],
    "clues": \{"Across": [
      \{"number": 1, "clue": "Retort (2)",
       "continued": [\{"number": 2, "direction": "Across"}]},
      [2, "See 1 across"]]}
    """
  expect run_proofread(file_of(5, 1, members)) == faulty("""
    1 fault:
      row 1, column 1: the clue for 1 Across is enumerated "2", but has 5 squares

        1   2   3   4   5
      ┌───┬───┰───┬───┬───┐
      │1! │   ┃2  │   │   │
    1 │ A │ M ┃ T │ O │ O │
      └───┴───┸───┴───┴───┘
    ! fault

    Across:
      1 AM TOO: Retort (2)
      2 TOO: See 1 across
        1 Across: AM
    """)
}

const ring_clues =
  `{"Across": [[1, "Pet"], [3, "Grief"]], "Down": [[1, "Dairy animal"], [2, "Digit"]]}`

test "a fault that's repeated is said once, and every square is still marked" with scenarios {
  solution = `[["?", "?", "?"], ["?", "#", "?"], ["?", "?", "?"]]`
  expect run_check(ring_file(ring_clues, solution)) == faulty("""
    8 faults:
      row 1, column 1: has no solution (and 7 more like it)

        1   2   3
      ┌───┬───┬───┐
      │1! │!  │2! │
    1 │ ? │ ? │ ? │
      ├───┼───┼───┤
      │!  │███│!  │
    2 │ ? │███│ ? │
      ├───┼───┼───┤
      │3! │!  │!  │
    3 │ ? │ ? │ ? │
      └───┴───┴───┘
    ? no solution   ! fault
    """)
}

test "five alike faults are listed one by one" with scenarios {
  solution = `[["C", "A", "T"], ["?", "#", "?"], ["?", "?", "?"]]`
  expect run_check(ring_file(ring_clues, solution)) == faulty("""
    5 faults:
      row 2, column 1: has no solution
      row 2, column 3: has no solution
      row 3, column 1: has no solution
      row 3, column 2: has no solution
      row 3, column 3: has no solution

        1   2   3
      ┌───┬───┬───┐
      │1  │   │2  │
    1 │ C │ A │ T │
      ├───┼───┼───┤
      │!  │███│!  │
    2 │ ? │███│ ? │
      ├───┼───┼───┤
      │3! │!  │!  │
    3 │ ? │ ? │ ? │
      └───┴───┴───┘
    ? no solution   ! fault
    """)
}

test "six alike faults are said in the first one's place, among the others" with scenarios {
  members = """
    "puzzle": [[1, 0, 2], [0, "#", 0], [4, 0, 0]],
    "solution": [["C", "?", "T"], ["?", "#", "?"], ["?", "?", "?"]],
    "clues": \{"Across": [[1, ""], [3, "Grief"]],
      "Down": [[1, "Dairy animal"]]}
    """
  expect run_check(file_of(3, 3, members)) == faulty("""
    9 faults:
      row 1, column 1: the clue for 1 Across is blank
      row 1, column 2: has no solution (and 5 more like it)
      row 1, column 3: 2 Down has no clue
      row 3, column 1: is numbered 4, but should be 3

        1   2   3
      ┌───┬───┬───┐
      │1! │!  │2! │
    1 │ C │ ? │ T │
      ├───┼───┼───┤
      │!  │███│!  │
    2 │ ? │███│ ? │
      ├───┼───┼───┤
      │3! │!  │!  │
    3 │ ? │ ? │ ? │
      └───┴───┴───┘
    ? no solution   ! fault
    """)
}

test "every block that's only in the solution is listed, however many there are" with scenarios {
  members = """
    "puzzle": [[1, 0, 2, 0, 3], [0, "#", 0, "#", 0], [4, 0, 0, 0, 0]],
    "solution": [["#", "?", "#", "?", "#"], ["?", "#", "?", "#", "?"], ["#", "?", "#", "#", "?"]],
    "clues": \{"Across": [[1, "Top"], [4, "Bottom"]],
      "Down": [[1, "Left"], [2, "Middle"], [3, "Right"]]}
    """
  expect run_check(file_of(5, 3, members)) == faulty("""
    13 faults:
      row 1, column 1: is playable in the puzzle, but a block in the solution
      row 1, column 2: has no solution (and 6 more like it)
      row 1, column 3: is playable in the puzzle, but a block in the solution
      row 1, column 5: is playable in the puzzle, but a block in the solution
      row 3, column 1: is playable in the puzzle, but a block in the solution
      row 3, column 3: is playable in the puzzle, but a block in the solution
      row 3, column 4: is playable in the puzzle, but a block in the solution

        1   2   3   4   5
      ┌───┬───┬───┬───┬───┐
      │1! │!  │2! │!  │3! │
    1 │ ? │ ? │ ? │ ? │ ? │
      ├───┼───┼───┼───┼───┤
      │!  │███│!  │███│!  │
    2 │ ? │███│ ? │███│ ? │
      ├───┼───┼───┼───┼───┤
      │4! │!  │!  │!  │!  │
    3 │ ? │ ? │ ? │ ? │ ? │
      └───┴───┴───┴───┴───┘
    ? no solution   ! fault
    """)
}

test "faults that only begin with the same words aren't alike" with scenarios {
  solution = """
    [[\{"Across": "C"}, "?", \{"Across": "T"}], ["?", "#", "?"], [\{"Across": "W"}, "?", "E"]]
    """
  expect run_check(ring_file(ring_clues, solution)) == faulty("""
    7 faults:
      row 1, column 1: has no solution for its down answer
      row 1, column 2: has no solution
      row 1, column 3: has no solution for its down answer
      row 2, column 1: has no solution
      row 2, column 3: has no solution
      row 3, column 1: has no solution for its down answer
      row 3, column 2: has no solution

        1   2   3
      ┌───┬───┬───┐
      │1! │!  │2! │
    1 │C→ │ ? │T→ │
      ├───┼───┼───┤
      │!  │███│!  │
    2 │ ? │███│ ? │
      ├───┼───┼───┤
      │3! │!  │   │
    3 │W→ │ ? │ E │
      └───┴───┴───┘
    ? no solution   ! fault
    """)
}

test "a repeated fault is said once with --proofread too" with scenarios {
  clues = """
    \{"Across": [[1, "Pet (3)"], [3, "See 9-Down (3)"]],
     "Down": [[1, "Dairy animal (3)"], [2, "Digit (3)"]]}
    """
  solution = `[["C", "?", "?"], ["O", "#", "?"], ["?", "?", "?"]]`
  expect run_proofread(ring_file(clues, solution)) == faulty("""
    7 faults:
      row 1, column 2: has no solution (and 5 more like it)
      row 3, column 1: the clue for 3 Across refers to 9 Down, which isn't in the grid

        1   2   3
      ┌───┬───┬───┐
      │1  │!  │2! │
    1 │ C │ ? │ ? │
      ├───┼───┼───┤
      │   │███│!  │
    2 │ O │███│ ? │
      ├───┼───┼───┤
      │3! │!  │!  │
    3 │ ? │ ? │ ? │
      └───┴───┴───┘
    ? no solution   ! fault

    Across:
      1 C??: Pet (3)
      3 ???: See 9-Down (3)
    Down:
      1 CO?: Dairy animal (3)
      2 ???: Digit (3)
    """)
}

test "every misnumbered square is listed, however many are alike" with scenarios {
  members = """
    "puzzle": [[1, 9, 9, 9, 9, 9, 9]], "solution": [["?", "?", "?", "?", "?", "?", "?"]],
    "clues": \{"Across": [[1, "Pet"]]}
    """
  expect run_check(file_of(7, 1, members)).stdout.cut_text("\n\n").0 == """
    13 faults:
      row 1, column 1: has no solution (and 6 more like it)
      row 1, column 2: is numbered 9, but no answer begins here
      row 1, column 3: is numbered 9, but no answer begins here
      row 1, column 4: is numbered 9, but no answer begins here
      row 1, column 5: is numbered 9, but no answer begins here
      row 1, column 6: is numbered 9, but no answer begins here
      row 1, column 7: is numbered 9, but no answer begins here
    """
}

test "a clue that returns to its first number isn't the clue for the other answer" with scenarios {
  members = """
    "puzzle": [[1, 0, 0, "#", 2, 0, 0, 0], [0, "#", "#", "#", "#", "#", "#", "#"]],
    "solution": [["N", "E", "W", "#", "Y", "O", "R", "K"],
      ["O", "#", "#", "#", "#", "#", "#", "#"]],
    "clues": \{"Across": [\{"numbers": [1, 2, 1, 2], "clue": "Sinatra song"}]}
    """
  expect run_proofread(file_of(8, 2, members)) == faulty("""
    1 fault:
      row 1, column 1: 1 Down has no clue

        1   2   3   4   5   6   7   8
      ┌───┬───┬───┬───┬───┬───┬───┬───┐
      │1! │   │   │███│2  │   │   │   │
    1 │ N │ E │ W │███│ Y │ O │ R │ K │
      ├───┼───┼───┼───┼───┼───┼───┼───┤
      │   │███│███│███│███│███│███│███│
    2 │ O │███│███│███│███│███│███│███│
      └───┴───┴───┴───┴───┴───┴───┴───┘
    ! fault

    Across:
      1 NEW YORK NEW YORK: Sinatra song
      2 YORK: (see 1 Across)
    Down:
      1 NO: (no clue)
    """)
}

test "a clue may return to its first number where only one answer begins" with scenarios {
  members = """
    "puzzle": [[1, 0, 0, "#", 2, 0, 0, 0]], "solution": [["N", "E", "W", "#", "Y", "O", "R", "K"]],
    "clues": \{"Across": [
      \{"number": "1/2/1/2", "clue": "Sinatra song (3,4,3,4)", "answer": "NEW YORK, NEW YORK"}]}
    """
  expect run_proofread(file_of(8, 1, members)) == sound("""
    No faults.

        1   2   3   4   5   6   7   8
      ┌───┬───┬───┬───┬───┬───┬───┬───┐
      │1  │   │   │███│2  │   │   │   │
    1 │ N │ E │ W │███│ Y │ O │ R │ K │
      └───┴───┴───┴───┴───┴───┴───┴───┘

    Across:
      1 NEW YORK NEW YORK: Sinatra song (3,4,3,4)
      2 YORK: (see 1 Across)
    """)
}

test "an enumeration is checked if a word processor typed it" with scenarios {
  clues = """
    \{"Across": [
      \{"number": 1, "clue": "Pet", "enumeration": "3–4"},
      \{"number": 3, "clue": "Grief", "enumeration": "1’5"}],
     "Down": [
      \{"number": 1, "clue": "Dairy animal", "enumeration": "1\u{2011}2"},
      \{"number": 2, "clue": "Digit", "enumeration": "1,\u{a0}2"}]}
    """
  expect run_check(ring_file(clues)) == faulty("""
    2 faults:
      row 1, column 1: the clue for 1 Across is enumerated "3–4", but has 3 squares
      row 3, column 1: the clue for 3 Across is enumerated "1’5", but has 3 squares

    {ring_drawing(faulty: [1, 3])}
    """)
}

test "an enumeration and a length have to break where the answer's words do" with scenarios {
  members = """
    "puzzle": [[1, 0, 0, 0, 0, 0, 0, 0]], "solution": [["I", "C", "E", "C", "R", "E", "A", "M"]],
    "clues": \{"Across": [
      \{"number": 1, "clue": "Treat (5,3)", "answer": "ICE CREAM", "enumeration": "4,4"}]}
    """
  expect run_proofread(file_of(8, 1, members)) == faulty("""
    2 faults:
      row 1, column 1: the clue for 1 Across is enumerated "4,4", but gives the answer "ICE CREAM"
      row 1, column 1: the clue for 1 Across is enumerated "5,3", but gives the answer "ICE CREAM"

        1   2   3   4   5   6   7   8
      ┌───┬───┬───┬───┬───┬───┬───┬───┐
      │1! │   │   │   │   │   │   │   │
    1 │ I │ C │ E │ C │ R │ E │ A │ M │
      └───┴───┴───┴───┴───┴───┴───┴───┘
    ! fault

    Across:
      1 ICECREAM: Treat (5,3)
    """)
}

test "word breaks are only checked if there's a number for each word" with scenarios {
  blocks = `["#", "#", "#", "#", "#", "#", "#", "#"]`
  members = """
    "puzzle": [
      [1, 0, 0, 0, 0, 0, 0, 0], {blocks}, [2, 0, 0, 0, 0, 0, 0, 0], {blocks},
      [3, 0, 0, 0, 0, 0, 0, 0], {blocks}, [4, 0, 0, 0, 0, 0, 0, 0]],
    "solution": [
      ["I", "C", "E", "C", "R", "E", "A", "M"], {blocks},
      ["I", "C", "E", "C", "R", "E", "A", "M"], {blocks},
      ["C", "A", "T", "S", "E", "Y", "E", "S"], {blocks},
      ["O", "N", "E", "S", "I", "D", "E", "D"]],
    "clues": \{"Across": [
      \{"number": 1, "clue": "A clue (7,1)", "answer": "ICE CREAM", "enumeration": "8"},
      \{"number": 2, "clue": "A clue (7,1)", "answer": "ICECREAM", "enumeration": "4,4"},
      \{"number": 3, "clue": "A clue (7,1)", "answer": "CAT'S EYES", "enumeration": "4-4"},
      \{"number": 4, "clue": "A clue (7,1)", "answer": "ONE-SIDED", "enumeration": "5-3"}]}
    """
  expect run_check(file_of(8, 7, members)) == faulty("""
    1 fault:
      row 7, column 1: the clue for 4 Across is enumerated "5-3", but gives the answer "ONE-SIDED"

        1   2   3   4   5   6   7   8
      ┌───┬───┬───┬───┬───┬───┬───┬───┐
      │1  │   │   │   │   │   │   │   │
    1 │ I │ C │ E │ C │ R │ E │ A │ M │
      ├───┼───┼───┼───┼───┼───┼───┼───┤
      │███│███│███│███│███│███│███│███│
    2 │███│███│███│███│███│███│███│███│
      ├───┼───┼───┼───┼───┼───┼───┼───┤
      │2  │   │   │   │   │   │   │   │
    3 │ I │ C │ E │ C │ R │ E │ A │ M │
      ├───┼───┼───┼───┼───┼───┼───┼───┤
      │███│███│███│███│███│███│███│███│
    4 │███│███│███│███│███│███│███│███│
      ├───┼───┼───┼───┼───┼───┼───┼───┤
      │3  │   │   │   │   │   │   │   │
    5 │ C │ A │ T │ S │ E │ Y │ E │ S │
      ├───┼───┼───┼───┼───┼───┼───┼───┤
      │███│███│███│███│███│███│███│███│
    6 │███│███│███│███│███│███│███│███│
      ├───┼───┼───┼───┼───┼───┼───┼───┤
      │4! │   │   │   │   │   │   │   │
    7 │ O │ N │ E │ S │ I │ D │ E │ D │
      └───┴───┴───┴───┴───┴───┴───┴───┘
    ! fault
    """)
}

test "a dash or a quotation mark that's written as HTML is read" with scenarios {
  clues = """
    \{"Across": [[1, "See 9&ndash;Down"], [3, "Grief (1&rsquo;5)"]],
     "Down": [
      [1, "&ldquo;Moo&rdquo; sayer&mdash;not 1&ndash;Across (1&ndash;2)"],
      [2, "Caf&eacute; digit, 9&amp;ndash;Down"]]}
    """
  expect run_proofread(ring_file(clues)) == faulty("""
    2 faults:
      row 1, column 1: the clue for 1 Across refers to 9 Down, which isn't in the grid
      row 3, column 1: the clue for 3 Across is enumerated "1’5", but has 3 squares

    {ring_drawing(faulty: [1, 3])}

    Across:
      1 CAT: See 9–Down
      3 WOE: Grief (1’5)
    Down:
      1 COW: “Moo” sayer—not 1–Across (1–2)
        1 Across: CAT
      2 TOE: Caf&eacute; digit, 9&ndash;Down
    """)
}

test "every void that's only in the solution is listed, however many there are" with scenarios {
  squares = (`null "" `.repeat(6) + `"A"`).split(' ').map(square => copy square)
  expect run_check(row_file(squares)) == faulty("""
    12 faults:
      row 1, column 1: is playable in the puzzle, but a void in the solution
      row 1, column 2: has no solution (and 5 more like it)
      row 1, column 3: is playable in the puzzle, but a void in the solution
      row 1, column 5: is playable in the puzzle, but a void in the solution
      row 1, column 7: is playable in the puzzle, but a void in the solution
      row 1, column 9: is playable in the puzzle, but a void in the solution
      row 1, column 11: is playable in the puzzle, but a void in the solution

        1   2   3   4   5   6   7   8   9  10  11  12  13
      ┌───┬───┬───┬───┬───┬───┬───┬───┬───┬───┬───┬───┬───┐
      │1! │!  │!  │!  │!  │!  │!  │!  │!  │!  │!  │!  │   │
    1 │ ? │ ? │ ? │ ? │ ? │ ? │ ? │ ? │ ? │ ? │ ? │ ? │ A │
      └───┴───┴───┴───┴───┴───┴───┴───┴───┴───┴───┴───┴───┘
    ? no solution   ! fault
    """)
}

test "the grids' other disagreements are said once, and each set is counted by itself"
    with scenarios {
  cells = `"#", null, "#", `.repeat(6) + "\"#\", 1, 0, 0, 0, 0, 0"
  values = `"A", "A", null, `.repeat(6) + "null"
  members = """
    "puzzle": [[{cells}]], "solution": [[{values}]], "clues": \{"Across": [[1, "Pet"]]}
    """
  expect run_check(file_of(25, 1, members)).stdout.cut_text("\n\n").0 == """
    26 faults:
      row 1 of the solution has 19 squares, but the width is 25
      row 1, column 1: is a block in the puzzle, but playable in the solution (and 5 more like it)
      row 1, column 2: is a void in the puzzle, but playable in the solution (and 5 more like it)
      row 1, column 3: is a block in the puzzle, but a void in the solution (and 6 more like it)
      row 1, column 20: is playable in the puzzle, but missing from the solution (and 5 more like it)
    """
}
