// Whole reports that show what the proof sheet lists.
import server/scenarios
import ../helpers { ring_drawing, ring_file }
import ../main { faulty, run_proofread, sound }

test "the sheet shows linked clues, mentions and references" with scenarios {
  clues = """
    \{"Across": [
      \{"number": 1, "clue": "Sorrow of a pet that lost its 2-Down? (3, 3)",
       "continued": [\{"number": 3, "direction": "Across"}]}],
     "Down": [
      [1, "Dairy animal (3)"],
      \{"number": 2, "clue": "Digit that a 1 down lacks",
       "references": [\{"number": 1, "direction": "Across"}, \{"number": 1, "direction": "Down"}]}]}
    """
  expect run_proofread(ring_file(clues)) == sound("""
    No faults.

    {ring_drawing()}

    Across:
      1 CAT WOE: Sorrow of a pet that lost its 2-Down? (3, 3)
        2 Down: TOE
      3 WOE: (see 1 Across)
    Down:
      1 COW: Dairy animal (3)
      2 TOE: Digit that a 1 down lacks
        1 Down: COW
        1 Across: CAT
    """)
}

test "the sheet has stray, blank, repeated and missing clues" with scenarios {
  clues = """
    \{"Across": [[10, "Stray"], [3, "Second try"], [1, "&nbsp;"], [3, "First try"]],
     "Down": [[1, "Dairy animal"]]}
    """
  expect run_proofread(ring_file(clues)) == faulty("""
    4 faults:
      clue 1 in the Across list is for 10 Across, which isn't in the grid
      row 1, column 1: the clue for 1 Across is blank
      row 1, column 3: 2 Down has no clue
      row 3, column 1: 3 Across has 2 clues

    {ring_drawing(faulty: [1, 2, 3])}

    Across:
      1 CAT: (blank)
      3 WOE: Second try
      3 WOE: First try
      10 (not in the grid): Stray
    Down:
      1 COW: Dairy animal
      2 TOE: (no clue)
    """)
}

test "the sheet has a clue's words without their HTML" with scenarios {
  clues = """
    \{"Across": [
      [1, " <i>Tom</i> &amp; Jerry&#39;s<br/>Tom,\\n  e.g.&nbsp;"],
      \{"number": 3, "clue": "(3)", "image": "sad.png"}],
     "Down": [
      [1, "<IMG src=\\"cow.png\\"> at a caf&eacute; &lt;b&gt; &amp;lt;"],
      [2, "Not 1-<b>Across</b> (<i>3</i>)"]]}
    """
  expect run_proofread(ring_file(clues)) == sound("""
    No faults.

    {ring_drawing()}

    Across:
      1 CAT: Tom & Jerry's Tom, e.g.
      3 WOE: [image] (3)
    Down:
      1 COW: [image] at a caf&eacute; <b> &lt;
      2 TOE: Not 1-Across (3)
        1 Across: CAT
    """)
}
