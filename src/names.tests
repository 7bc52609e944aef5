fn in_sentence(name: Str) -> Text { Names.of([name]).in_sentence(0) }

test "a sentence quotes what a list does" {
  expect in_sentence("Tetra, neon") == `"Tetra, neon"`
  expect in_sentence(`"Blue" Dart`) == `"""Blue"" Dart"`
  expect in_sentence(`Ram, "black and gold"`) == `"Ram, ""black and gold"""`
}

test "a sentence quotes a name that has the words between its names" {
  name = each("_", "Salt _", "_ Pepper", "Salt _ Pepper").replace("_", each("and", "in place of"))
  expect in_sentence(name) == "\"{name}\""
}

test "a sentence leaves other names bare" {
  name = each("Sand Goby", "Highland", "Black And Gold", "Stay in place", `Pleco "L46"`, "Cory sp.")
  expect in_sentence(name) == name
}
