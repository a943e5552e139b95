// Reads the squares of the solution grid.
part of ipuz

// A text that an editor would take for a mark, or for a square that's still to be filled.
spec fn is_placeholder(text: Str, reader: Reader) -> Bool {
  bare = trim_invisible(text)
  text == reader.block
    or text == reader.empty
    or bare == reader.block
    or bare == reader.empty
    or bare.is_empty()
    or (bare == "?" and not reader.is_question_mark_declared)
}

fn Reader.read_solution(edit self, node: Node, at: Position) -> Solution {
  claim every value in result.across { not is_placeholder(value, old self) }
  claim every value in result.down { not is_placeholder(value, old self) }

  if node.value() is not :object(_) { return @read_plain_solution(node, at) }
  var solution = @read_plain_solution(node.at("value"), at)
  (across, down) = (node.at("Across"), node.at("Down"))
  if across.has_value() and down.has_value() { solution.overridden = solution.across }
  if across.has_value() { solution.across = @read_values(across, at) }
  if down.has_value() { solution.down = @read_values(down, at) }
  solution.style = @read_style(node.at("style"), at)
  solution
}

fn Reader.read_plain_solution(edit self, node: Node, at: Position) -> Solution {
  if node.value() is :missing { return Solution { kind: :playable } }
  if node.value() is :null { return Solution { kind: :void } }
  values: List<Text> = match @meaning_of(node) {
    :block => return Solution { kind: :block }
    :empty => []
    :value(value) => [value]
    :not_scalar => @read_values(node, at)
  }

  Solution { kind: :playable, across: values, down: values }
}

// Reads one value or a list of alternatives, and leaves out any that's empty.
fn Reader.read_values(edit self, node: Node, at: Position) -> List<Text> {
  claim every value in result { not is_placeholder(value, old self) }

  choices: List<Node> = if node.as_list() is some(items) { items.list() } else { [node] }
  var values = List<Text>()
  for choice in choices {
    match @meaning_of(choice) {
      :value(value) => values.push(value)
      :empty => {}
      :block | :not_scalar => @cannot_read(at, "a solution", choice)
    }
  }

  values
}

// What a string or a number stands for in the solution grid.
type Meaning = block | empty | value(Str) | not_scalar

fn Reader.meaning_of(self, node: Node) -> Meaning {
  from node

  match node.value() {
    :text(text) => @meaning_of_text(text, none)
    :number(text) => @meaning_of_text(text, Unbounded.read(text))
    else => :not_scalar
  }
}

// A miswritten mark such as "# " counts as the mark, on purpose, or it would pass as a letter. The
// puzzle grid's `read_plain_cell` is exact, since there it's reported as a label.
//
// `number` is the text's value, if the file wrote it as a JSON number.
fn Reader.meaning_of_text(self, text: Str, number: Unbounded?) -> Meaning {
  from text
  claim if result is :value(value) { not is_placeholder(value, self) }

  // An exact match comes first, since the two marks may differ only as " #" and "#" do.
  if text == @block { return :block }
  if text == @empty { return :empty }

  bare = trim_invisible(text)
  if bare == @block or (number is not none and number == @block_number) { return :block }
  if bare == @empty or (number is not none and number == @empty_number) { return :empty }
  if bare == "?" and @is_question_mark_declared { return :value(bare) }
  if bare == "?" or bare.is_empty() { :empty } else { :value(text) }
}
