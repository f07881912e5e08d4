test reading {
  " Big \u{a0}\tFIG\n"  => "big fig"
  "Big\u{200b}Fig"      => "bigfig"
  "Big \u{200b} Fig"    => "big fig"
  "Fi\u{200b}\u{301}g"  => "fíg"
  "\u{feff}\u{7}\u{a0}" => ""
}

// So the store's own unique index never refuses a name that has been found to be free.
test "names that the store takes for one have one reading" (name: Text) {
  expect reading(unicode.name_key(name)) == reading(name)
}
