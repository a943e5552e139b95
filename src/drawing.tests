import ./grid { Sides, Square }

const white = Square { kind: :playable }
const void = Square { kind: :void }

fn outline(rows: List<List<Square>>) -> Text {
  draw(Grid { rows }, rows.map(row => row.map(_ => Face {}))).join("\n")
}

test "voids are gaps, with no lines between them" {
  expect outline([[void, void, white], [white, void, white]]) == """
        1   2   3
              ┌───┐
              │   │
    1         │   │
      ┌───┐   ├───┤
      │   │   │   │
    2 │   │   │   │
      └───┘   └───┘
    """
}

test "a bar is a thick line, whichever neighbor declares it" {
  barred = each(
    [[Square { ..white, bars: Sides { right: true, bottom: true } }, white], [white, white]],
    [
      [white, Square { ..white, bars: Sides { left: true } }],
      [Square { ..white, bars: Sides { top: true } }, white],
    ],
  )
  expect outline(barred.map(row => copy row[..])) == """
        1   2
      ┌───┰───┐
      │   ┃   │
    1 │   ┃   │
      ┝━━━╃───┤
      │   │   │
    2 │   │   │
      └───┴───┘
    """
}

test "a bar on the edge is drawn, and so are rows of different lengths" {
  boxed = Square { ..white, bars: Sides { top: true, right: true, bottom: true, left: true } }
  expect outline([[white, boxed], [white]]) == """
        1   2
      ┌───┲━━━┓
      │   ┃   ┃
    1 │   ┃   ┃
      ├───╄━━━┛
      │   │
    2 │   │
      └───┘
    """
}

test "a column is as wide on the screen as what's in it" {
  faces: List<List<Face>> = [
    [Face { heading: "1", center: "日本語" }, Face { center: "e\u{301}", fill: '░' }],
  ]
  expect draw(Grid { rows: [[white, white]] }, faces).join("\n") == """
         1     2
      ┌──────┬───┐
      │1     │░░░│
    1 │日本語│░e\u{301}░│
      └──────┴───┘
    """
}

expect outline([]) == ""
expect outline([[], []]) == ""

test "a square's fill shows even if its heading and center leave no room" {
  faces: List<List<Face>> = [
    [Face { heading: "100", center: "(A)", fill: '░' }, Face { heading: "101", center: "(B)" }],
  ]
  expect draw(Grid { rows: [[white, white]] }, faces).join("\n") == """
        1    2
      ┌────┬───┐
      │100░│101│
    1 │(A)░│(B)│
      └────┴───┘
    """
}
