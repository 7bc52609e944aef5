import ./samples { fish }

test "names are wrapped at 80 columns, and never split" {
  catalog = ["a".repeat(38), "b".repeat(36), "c c", "d".repeat(90), "e"].map(name => fish(name))
  var text = ""
  add_names(edit text, catalog, [0, 1, 2, 3, 4])
  expect text == "   {catalog[0].name}, {catalog[1].name},\n   c c,\n   {catalog[3].name},\n   e\n"
  expect text.lines()[0].size == line_width
}
