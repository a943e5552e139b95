// Reads the lists of clues.
part of ipuz

fn Reader.read_clues(edit self, lists: Node) -> List<Clue> {
  var clues = List<Clue>()
  if not lists.has_value() { return clues }
  for list in lists.entries() {
    direction = direction_named(list.name) else {
      @unchecked.push("the {quoted(list.name)} clues")
      continue
    }

    for index, node in list.value.items().list() {
      place = "clue {index + 1} in the {excerpt(list.name)} list"
      if @read_clue(node, direction, place) is some(clue) { clues.push(clue) }
    }
  }

  clues
}

// A direction may be followed by a heading for the solver, as in "Across:Horizontal".
fn direction_named(name: Str) -> Direction? {
  (title, _) = name.cut(':')
  try Direction.all.first_where(direction => direction.title == title)
}

// A clue is a number and a text in a list, an object, or just a text.
fn Reader.read_clue(edit self, node: Node, direction: Direction, place: Str) -> Clue? {
  (number, text) = match node.value() {
    :list(items) if items.count() == 2 => (node.item(0), node.item(1))
    :object(_) | :text(_) => (node.at("number"), node.at("clue"))
    else => {
      @cannot_read(none, place, node)
      return none
    }
  }

  numbers = try @read_numbers(number, node.at("numbers"), place)
  first = numbers.first() else {
    @faults.push(Fault { message: "{place} has no number" })
    return none
  }

  Clue {
    place,
    entry: Entry { number: first.number, direction },
    continued: merged(numbers[1..], @read_links(node.at("continued"), place)),
    references: @read_links(node.at("references"), place),
    html: visible_html(text),
    has_image: visible_text(node.at("image")) is not none,
    answer: @read_optional_text(node.at("answer"), "an answer in {place}"),
    enumeration: @read_enumeration(node.at("enumeration"), place),
    cells: @read_coordinates(node.at("cells"), place),
  }
}

// HTML that shows nothing is the same as none, so it's dropped here and never scanned again.
fn visible_html(node: Node) -> Text? {
  html = try scalar(node)
  if clue_html.shows_anything(html) { html } else { none }
}

fn visible_text(node: Node) -> Text? {
  text = try scalar(node)
  if is_invisible(text) { none } else { text }
}

const number_separators = ascii_set("/,& ")

// A clue's numbers are in `number`, as 1 or "1/5", or in the list `numbers`, or in both. Returns
// none if one can't be read.
fn Reader.read_numbers(edit self, number: Node, list: Node, place: Str) -> List<Link>? {
  var joined = List<Link>(), listed = List<Link>()
  if number.has_value() {
    joined = split_numbers(number) else {
      @cannot_read(none, "a number in {place}", number)
      return none
    }
  }

  for item in @read_list(list, place) {
    whole = whole_number(item) else {
      @cannot_read(none, "a number in {place}", item)
      return none
    }

    listed.push(Link { number: whole })
  }

  // The clue begins where `number` does, and the list may or may not repeat that.
  first = joined.first() else return listed
  if listed.find(first) is some(index) { listed.remove(index) }
  [first] + merged(joined[1..], listed)
}

fn split_numbers(node: Node) -> List<Link>? {
  text = try scalar(node)
  var links = List<Link>()
  for digits in text.split_in(number_separators) {
    if not digits.is_empty() { links.push(Link { number: try digits.parse_digits(10) }) }
  }

  links
}

// Joins two accounts of a clue's further answers, either of which may leave some out. They're in
// the order of `earlier`, unless `later` has them all, and any directions come from `later`.
fn merged(earlier: [Link], later: [Link]) -> List<Link> {
  var links = by_occurrence(earlier)
  added = by_occurrence(later)
  if links.all((key, _) => added.has(key)) { return copy later }
  for key, link in added { links[key] = link }
  links.values()
}

// The key is a link's number, and how many times that has come before.
fn by_occurrence(links: [Link]) -> Map<(Int, Int), Link> {
  var counts = Map<Int, Int>(), keyed = Map<(Int, Int), Link>()
  for link in links {
    keyed[(link.number, counts.get(link.number) else 0)] = link
    counts.increment(link.number)
  }

  keyed
}

fn whole_number(node: Node) -> Int? { (try scalar(node)).parse_digits(10) }

fn Reader.read_links(edit self, list: Node, place: Str) -> List<Link> {
  var links = List<Link>()
  for item in @read_list(list, place) {
    if link_in(item) is some(link) {
      links.push(link)
    } else {
      @cannot_read(none, "an Across or Down answer in {place}", item)
    }
  }

  links
}

fn link_in(node: Node) -> Link? {
  number = try whole_number(node.at("number"))
  if not node.at("direction").has_value() { return Link { number } }
  Link { number, direction: try direction_named(try node.at("direction").as_text()) }
}

// Some programs write an empty text for a field that they have no value for.
fn Reader.read_optional_text(edit self, node: Node, what: Str) -> Text? {
  if node.has_value() and scalar(node) is none { @cannot_read(none, what, node) }
  visible_text(node)
}

// Unlike a length, an enumeration may have any ASCII around its numbers, as in "(3/4)".
fn is_enumeration_separator(c: Char) -> Bool {
  clue_words.separates_numbers(c) or (Int(c) < 128 and not c.is_digit())
}

fn Reader.read_enumeration(edit self, node: Node, place: Str) -> Enumeration? {
  text = try @read_optional_text(node, "an enumeration in {place}")
  pieces = unicode.split_where(text, c => is_enumeration_separator(c))
  numbers = pieces.filter(digits => not digits.is_empty())
  lengths = numbers.filter_map(digits => digits.parse_digits(10))

  // One such as "7, 2 words" can't simply be added up.
  if lengths.is_empty() or lengths.size < numbers.size or text.bytes.any(c => c.is_letter()) {
    @unchecked.push("the enumeration in {place}")
    return none
  }

  Enumeration { text, lengths }
}

fn Reader.read_coordinates(edit self, list: Node, place: Str) -> List<(Int, Int)>? {
  var cells = List<(Int, Int)>()
  for item in @read_list(list, place) {
    cell = pair_in(item) else {
      @cannot_read(none, "a column and a row in {place}", item)
      return none
    }

    cells.push(cell)
  }

  if cells.is_empty() { none } else { cells }
}

fn pair_in(node: Node) -> (Int, Int)? {
  if (try node.as_list()).count() != 2 { return none }
  (try whole_number(node.item(0)), try whole_number(node.item(1)))
}

// Reads a list that a clue may leave out.
fn Reader.read_list(edit self, list: Node, place: Str) -> List<Node> {
  from list

  if list.as_list() is some(items) { return items.list() }
  if list.has_value() { @cannot_read(none, "a list in {place}", list) }
  []
}
