import ../src/helpers/hearings { heard }

expect heard(601, 0).minute() - heard(559, 0).minute() == 2

test "the declination is added to a bearing, and wraps round north" {
  expect heard(540, 60).heading(-15) == 45
  expect heard(540, 10).heading(-15) == 355
  expect heard(540, 350).heading(15) == 5
  expect heard(540, 360).heading(0) == 0
}
