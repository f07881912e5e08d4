// Puts each name on a survey's map beside its mark, where it covers no mark and no other name. One
// that has no room on a phone is only shown on a wider screen, or once the map is zoomed in.
import ./frame { Spot }
import ./room { Patch, phone_size }

pub data Name { text: Text, mark: Spot }

// `offset` is from its mark to its middle. It's shown while marks are no larger than `fits_at`.
pub data Label { offset: Spot, fits_at: F64 }

// A phone, a wide screen, and then each press of Zoom in.
const sizes: List<F64> = [phone_size, 1.0, 0.5, 0.25, 0.125]

// Gives a label for each name that ever has room. Earlier names get the first choice.
// `covered` gives all that's drawn apart from these names, for marks of a size.
pub fn place(names: [Name], covered: fn(F64) -> List<Patch>) -> List<Label?> {
  var labels: List<Label?> = names.map(_ => none)
  for size in sizes {
    var taken = covered(size)
    for i, name in names {
      if labels[i] is some(label) { taken.push(name.patch(label.offset, size)) }
    }

    for i, name in names {
      if labels[i] is not none { continue }
      offset = name.sides().first_where(it => name.patch(it, size).is_clear_of(taken)) else continue
      taken.push(name.patch(offset, size))
      labels[i] = Label { offset, fits_at: size }
    }
  }

  labels
}

// Above, right, left and below, and then above and below with the mark at one end of the name.
fn Name.sides(self) -> List<Spot> {
  half = room.text_width(@text) / 2.0
  (across, along, down) = (half + 12.0, half - 8.0, 18.0)
  squarely = [(0.0, -down), (across, 0.0), (-across, 0.0), (0.0, down)]
  askew = [(along, -down), (-along, -down), (along, down), (-along, down)]
  (squarely[..] + askew).map(((x, y)) => Spot { x, y })
}

// The point to align the text on, and how. Its width is a guess, so the end that's by the mark is
// fixed.
pub fn Label.alignment(self, text: Str) -> (F64, Literal) {
  half = room.text_width(text) / 2.0
  if @offset.x > 0.0 { return (@offset.x - half, "start") }
  if @offset.x < 0.0 { (@offset.x + half, "end") } else { (0.0, "middle") }
}

fn Name.patch(self, offset: Spot, size: F64) -> Patch {
  room.text_patch(@text, @mark, offset, size)
}
