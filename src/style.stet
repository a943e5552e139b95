// How a square looks.
import ./grid { Sides }

// `details` has the parts of a style that the drawing can't show, in words. A style that the file
// defines by name may be large and on many squares, so a square's details only give its name.
pub data Style {
  bars: Sides = Sides {},
  is_circled: Bool = false,
  is_shaded: Bool = false,
  details: List<Text> = [],
}

pub fn Style.combined_with(self, other: Style) -> Style {
  Style {
    bars: Sides {
      top: @bars.top or other.bars.top,
      right: @bars.right or other.bars.right,
      bottom: @bars.bottom or other.bars.bottom,
      left: @bars.left or other.bars.left,
    },
    is_circled: @is_circled or other.is_circled,
    is_shaded: @is_shaded or other.is_shaded,
    details: Set.of(@details + other.details).keys(),
  }
}

// All of a style, for a cell that can't be drawn.
pub fn Style.in_words(self) -> List<Text> {
  var words = List<Text>()
  if @is_circled { words.push("circled") }
  if @is_shaded { words.push("shaded") }
  sides = [("T", @bars.top), ("R", @bars.right), ("B", @bars.bottom), ("L", @bars.left)]
  barred = sides.filter(side => side.1).map(side => side.0).join("")
  if not barred.is_empty() { words.push("barred \"{barred}\"") }
  words + @details
}
