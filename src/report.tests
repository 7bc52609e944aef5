test "names are wrapped at 80 columns, and never split" {
  (a, b, d) = ("a".repeat(38), "b".repeat(36), "d".repeat(90))
  var text = ""
  add_names(edit text, Names.of([a, b, "c c", d, "e"]), [0, 1, 2, 3, 4])
  expect text == "   {a}, {b},\n   c c,\n   {d},\n   e\n"
  expect text.lines()[0].size == line_width
}
