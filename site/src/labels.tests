fn placed(names: [Name]) -> List<Label?> {
  place(names, size => names.map(it => room.square(it.mark, 16.0 * size)))
}

test "a name goes above its mark, or else on a side that has room" {
  (upper, lower) = (Spot { x: 300.0, y: 270.0 }, Spot { x: 300.0, y: 300.0 })
  corner = Spot { x: 715.0, y: 15.0 }
  names = [upper, lower, corner].map(mark => Name { text: "Fig", mark })
  expect placed(names).filter_map(it => it) == [
    Label { offset: Spot { x: 0.0, y: -18.0 }, fits_at: 1.8 },
    Label { offset: Spot { x: 22.875, y: 0.0 }, fits_at: 1.8 },
    Label { offset: Spot { x: -22.875, y: 0.0 }, fits_at: 1.8 },
  ]
}

test "a name that's hemmed in waits until marks are smaller" {
  marks = [(0.0, 0.0), (0.0, 36.0), (0.0, -36.0), (36.0, 0.0), (-36.0, 0.0)]
  names = marks.map(((x, y)) => Name { text: "Fig", mark: Spot { x: 300.0 + x, y: 300.0 + y } })
  expect placed(names).map(it => it?.fits_at else 0.0) == [1.0, 1.8, 1.8, 1.8, 1.8]
}

test "no name on a phone covers a mark or another name" (drawn: List<(u8, u8)>) {
  names = drawn.map(((x, y)) => Name { text: "Ridge", mark: Spot { x: F64(x), y: F64(y) } })
  var taken = names.map(it => room.square(it.mark, 16.0 * 1.8))
  for i, found in placed(names) {
    if found is some(label) and label.fits_at == 1.8 {
      expect names[i].patch(label.offset, 1.8).is_clear_of(taken)
      taken.push(names[i].patch(label.offset, 1.8))
    }
  }
}
