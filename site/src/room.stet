// Finds room on the grid for a label, where it covers nothing else.
import ./frame { Spot }

// Marks are drawn this many times their own size on a phone (grid.css), and never larger.
pub const phone_size = 1.8

// A rectangle, in the drawing's units.
pub data Patch { middle: Spot, width: F64, height: F64 }

pub fn square(middle: Spot, side: F64) -> Patch { Patch { middle, width: side, height: side } }

// About what a line of text covers, if its middle is `offset` from a mark that's drawn at `size`.
pub fn text_patch(text: Str, mark: Spot, offset: Spot, size: F64) -> Patch {
  Patch {
    middle: Spot { x: mark.x + offset.x * size, y: mark.y + offset.y * size },
    width: text_width(text) * size,
    height: 14.0 * size,
  }
}

pub fn text_width(text: Str) -> F64 { 7.25 * F64(text.char_count()) }

pub fn Patch.is_on_the_grid(self) -> Bool {
  @width / 2.0 <= @middle.x <= frame.width - @width / 2.0
    and @height / 2.0 <= @middle.y <= frame.height - @height / 2.0
}

fn Patch.overlaps(self, other: Patch) -> Bool {
  2.0 * (@middle.x - other.middle.x).abs() < @width + other.width
    and 2.0 * (@middle.y - other.middle.y).abs() < @height + other.height
}

pub fn Patch.is_clear_of(self, taken: [Patch]) -> Bool {
  @is_on_the_grid() and not taken.any(it => @overlaps(it))
}
