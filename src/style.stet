// How a square looks.
import ./grid { Sides }

// `details` has the parts of a style that the drawing can't show, in words. A style that the file
// defines by name may be large and on many squares, so a square's details only give its name.
pub data Style {
  bars: Sides = Sides {},
  is_circled: Bool = false,
  is_shaded: Bool = false,
  details: List<Text> = [],
}
