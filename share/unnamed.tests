expect name(1) == "Unnamed 1"

test "an unnamed group's name is reserved, and gives back its number" (number: Size) {
  expect is_reserved(name(number)) and number_in(name(number)) == "{number}"
}

test is_reserved {
  "Unnamed 1"      => true
  "uNNAMED 007"    => true
  " Unnamed 1 "    => true
  "Unnamed  1"     => true
  "Unnamed\u{a0}1" => true
  "Unnamed"        => false
  "Unnamed "       => false
  "Unnamed1"       => false
  "Unnamed -1"     => false
  "Unnamed 1a"     => false
  "Unnamed 1 2"    => false
  "Old unnamed 1"  => false
}
