// Reads the lists of clues.
part of ipuz

fn Reader.read_clues(edit self, lists: Node) -> List<Clue> {
  var clues = List<Clue>()
  if not lists.has_value() { return clues }
  for list in lists.entries() {
    direction = direction_named(list.name) else {
      @unchecked.push("the {quoted(list.name)} clues")
      continue
    }

    for index, node in list.value.items().list() {
      place = "clue {index + 1} in the {excerpt(list.name)} list"
      if @read_clue(node, direction, place) is some(clue) { clues.push(clue) }
    }
  }

  clues
}

// A direction may be followed by a heading for the solver, as in "Across:Horizontal".
fn direction_named(name: Str) -> Direction? {
  (title, _) = name.cut(':')
  try Direction.all.first_where(direction => direction.title == title)
}

// A clue is a number and a text in a list, an object, or just a text.
fn Reader.read_clue(edit self, node: Node, direction: Direction, place: Str) -> Clue? {
  (number, text) = match node.value() {
    :list(items) if items.count() == 2 => (node.item(0), node.item(1))
    :object(_) | :text(_) => (node.at("number"), node.at("clue"))
    else => {
      @cannot_read(none, place, node)
      return none
    }
  }

  if not number.has_value() {
    @faults.push(Fault { message: "{place} has no number" })
    return none
  }

  Clue {
    place,
    entry: Entry { number: try @read_number(number, place), direction },
    is_blank: is_blank(text) and is_blank(node.at("image")),
  }
}

fn is_blank(node: Node) -> Bool { unicode.trim(scalar(node) else "").is_empty() }

fn Reader.read_number(edit self, node: Node, place: Str) -> Int? {
  if scalar(node) is some(digits) and digits.parse_digits(10) is some(number) { return number }
  @cannot_read(none, "a number in {place}", node)
  none
}
