// `began` is written as on a watch, so 540 is 05:40.
pub fn heard(began: Int, degrees: Degrees, note: Note = "") -> Bearing {
  Bearing {
    began: time.TimeOfDay { hour: began / 100, minute: began % 100, second: 0, ms: 0 },
    degrees,
    note,
  }
}

expect heard(601, 0).minute() - heard(559, 0).minute() == 2

test "the declination is added to a bearing, and wraps round north" {
  expect heard(540, 60).heading(-15) == 45
  expect heard(540, 10).heading(-15) == 355
  expect heard(540, 350).heading(15) == 5
  expect heard(540, 360).heading(0) == 0
}
