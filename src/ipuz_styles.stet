// Reads styles: those that a file defines by name, and those on its cells.
part of ipuz

fn Reader.read_named_styles(edit self, styles: Node) {
  if not styles.has_value() { return }
  for member in styles.entries() {
    earlier = @faults.size
    style = @read_style_object(member.value, none)
    @styles[member.name] = style
    for edit fault in @faults[earlier..] {
      fault.message = "style {quoted(member.name)}: {fault.message}"
    }
  }
}

// A cell's style is an object, or the name of one.
fn Reader.read_style(edit self, node: Node, at: Position) -> Style {
  if not node.has_value() { return Style {} }
  name = node.as_text() else return @read_style_object(node, at)
  named = @styles.get(name) else {
    @faults.push(Fault { at, message: "has the style {quoted(name)}, which isn't defined" })
    return Style {}
  }

  Style {
    bars: named.bars,
    is_circled: named.is_circled,
    is_shaded: named.is_shaded,
    details: if named.details.is_empty() { [] } else { ["style {json.quote(name)}"] },
  }
}

fn Reader.read_style_object(edit self, node: Node, at: Position?) -> Style {
  var style = Style {}
  members = node.as_object() else {
    @cannot_read(at, "a style", node)
    return style
  }

  for member in members {
    match (member.name, member.value.value()) {
      (_, :null) => {}
      ("barred", _) => style.bars = @read_bars(member.value, at)
      ("shapebg", :text("circle")) => style.is_circled = true
      ("highlight", :bool(is_on)) => if is_on { style.is_shaded = true }
      else => {
        if member.name == "color" { style.is_shaded = true }
        style.details.push("{member.name} {member.value.json()}")
      }
    }
  }

  style
}

fn Reader.read_bars(edit self, node: Node, at: Position?) -> Sides {
  if node.as_text() is some(sides) and sides.bytes.all(side => side is 'T' | 'R' | 'B' | 'L') {
    return Sides {
      top: sides.has('T'),
      right: sides.has('R'),
      bottom: sides.has('B'),
      left: sides.has('L'),
    }
  }

  @cannot_read(at, "bars, which are any of T, R, B and L", node)
  Sides {}
}
