// Tests of the command itself, which run the real main on a simulated machine. The tests of whole
// reports are in end_to_end/, by subject, and run it by the `pub` helpers here.
import server/scenarios { CommandResult, run_command, start_command }
import ./helpers { file_of, row_file }

const one_block = file_of(1, 1, `"puzzle": [["#"]], "solution": [["#"]]`)

const drawn = "    1\n  ┌───┐\n  │███│\n1 │███│\n  └───┘"

fn with_tool(scene: fn()) {
  scenarios.run(main, autostart: false, files: [("sound.ipuz", one_block)], scene)
}

// Runs the command on a file, which has to give the same result by its name as on standard input.
fn run_with(options: Str, file: [u8]) -> CommandResult {
  var ended = CommandResult {}
  scenarios.run(main, autostart: false, files: [("puzzle.ipuz", file)], () => {
    ended = run_command("{options} puzzle.ipuz")
    expect run_command("{options} -", input: file) == ended
  })

  ended
}

pub fn run_check(file: [u8]) -> CommandResult { run_with("", file) }
pub fn run_proofread(file: [u8]) -> CommandResult { run_with("--proofread", file) }

// How the command ends when it prints this report.
pub fn sound(text: Str) -> CommandResult { CommandResult { exit_code: 0, stdout: "{text}\n" } }
pub fn faulty(text: Str) -> CommandResult { CommandResult { exit_code: 1, stdout: "{text}\n" } }

test "a sound crossword exits with 0, from a file or standard input" with scenarios {
  with_tool(() => {
    expect run_command("sound.ipuz") == sound("No faults.\n\n{drawn}")
    expect run_command("-", input: one_block) == run_command("sound.ipuz")
  })
}

const sample: [u8] = embed "../samples/sound.ipuz"

test "the sample is sound, and all of it is drawn" with scenarios {
  expect run_check(sample) == sound("""
    No faults.

        1   2   3   4
      ┌───┬───┬───┬───┐
      │1  │   │2  │3  │
    1 │(S)│ T │ A │ R │
      ├───┼───┼───┼───┤
      │   │███│4*░│*  │
    2 │ E │███│░T░│ O │
      ├───┼───╁───┼───┤
      │5  │6  ┃7  │░░░│
    3 │ A │ M ┃ E │░D░│
      ├───┼───╀───┴───┘
      │8  │   │
    4 │ S │ O │
      └───┴───┘
    ( ) circled   ░ highlighted or colored   * see below
    * row 2, column 3: style "gold"
    * row 2, column 4: given "O"
    * style "gold": color "FFD700"
    """)
}

test "a wrapped file is drawn with the styles of both grids" with scenarios {
  file = file_of(4, 2, """
    "puzzle": [[1, \{"cell": 0, "style": "gold"}, 2, \{"cell": 0, "value": "O"}],
      [0, "#", null, null]],
    "solution": [["A", \{"value": "M", "style": \{"barred": "R"}}, "S", "O"],
      ["T", "#", null, null]],
    "clues": \{"Across": [[1, "Morning"], [2, "Thus"]], "Down": [[1, "Located in"]]},
    "styles": \{"gold": \{"color": "FFD700"}}
    """)
  expect run_check("ipuz({file})") == sound("""
    No faults.

        1   2   3   4
      ┌───┬───┰───┬───┐
      │1  │*░░┃2  │*  │
    1 │ A │░M░┃ S │ O │
      ├───┼───╀───┴───┘
      │   │███│
    2 │ T │███│
      └───┴───┘
    ░ highlighted or colored   * see below
    * row 1, column 2: style "gold"
    * row 1, column 4: given "O"
    * style "gold": color "FFD700"
    """)
}

test "what wasn't checked is named, and isn't a fault" with scenarios {
  file = one_block.replace(`"puzzle"`, `"saved": [["#"]], "clues": {"Diagonal": []}, "puzzle"`)
  expect run_check(file)
    == sound("No faults.\n\nNot checked: the \"Diagonal\" clues, \"saved\".\n\n{drawn}")
}

test "a faulty crossword exits with 1" with scenarios {
  expect run_check(file_of(1, 1, `"puzzle": [["#"]]`))
    == faulty("1 fault:\n  the file has no solution grid\n\n{drawn}")
}

test "a grid that doesn't match its dimensions is still drawn" with scenarios {
  members = `"puzzle": [[1, 0]], "solution": [["H", "I", "T"]], "clues": {"Across": [[1, "Hello"]]}`
  expect run_check(file_of(3, 1, members)) == faulty("""
    1 fault:
      row 1 of the puzzle has 2 squares, but the width is 3

        1   2
      ┌───┬───┐
      │1  │   │
    1 │ H │ I │
      └───┴───┘
    * row 1, column 3 (outside the puzzle): solution "T"
    """)
}

test "what can't be checked exits with 2" with scenarios {
  with_tool(() => {
    expect run_command("x")
      == CommandResult { exit_code: 2, stderr: "ipuzcheck: \"x\": no such file or folder\n" }
    expect run_command("-", input: `{}`) == CommandResult {
      exit_code: 2,
      stderr: "ipuzcheck: standard input: \"version\": is needed\n",
    }

    expect run_command("").exit_code == 2
    expect run_command("--help").stdout.contains("usage")
  })
}

test "another kind of puzzle is refused" with scenarios {
  file = row_file([`"C"`, `"A"`, `"T"`], `{"number": 1, "clue": "Pet"}`)
  with_tool(() => {
    scenarios.write_file("puzzle.ipuz", file.replace("crossword#1", "sudoku#1"))
    refused = run_command("puzzle.ipuz")
    expect refused.exit_code == 2 and refused.stdout == ""
    expect refused.stderr.ends_with("and only crosswords can be checked\n")
  })
}

test "a refusal prints no control character from the file" with scenarios {
  text = `"\u001b[2J\n\u009b\u202e"`
  file = each(
    one_block.replace(`"http://ipuz.org/v2"`, text),
    one_block.replace(`"http://ipuz.org/crossword#1"`, text),
    one_block.replace(`"puzzle"`, "\"block\": {text}, \"empty\": {text}, \"puzzle\""),
    one_block.replace(`"puzzle"`, `"clues": {"Down:\u001b[2J\u009b": 5}, "puzzle"`),
    "\u{1b}[2J",
  )
  with_tool(() => {
    refused = run_command("-", input: file)
    expect refused.exit_code == 2 and refused.stdout == ""
    expect refused.stderr.char_list().filter(c => c.is_unsafe_to_print()) == ['\n']
  })
}

test "a reader that goes away ends the tool with 141" with scenarios {
  with_tool(() => {
    process = start_command("sound.ipuz")
    process.close_output()
    expect process.wait_for_exit(1m) == 141
  })
}
