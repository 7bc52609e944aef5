test cleaned {
  " Neon Tetra "                 => "Neon Tetra"
  "Neon\u{a0}Tetra"              => "Neon Tetra"
  "\u{200b} Te\u{200b}tra\u{a0}" => "Tetra"
  "\u{2009}Neon\u{2009}Tetra"    => "Neon\u{2009}Tetra"
}

test "a catalog's names are cleaned as one name is" (first: Text, last: Text) {
  odd = each("", " ", "\u{a0}", "\u{200b} ")
  written: List<Text> = [first, "{odd}{first}{odd}{last}{odd}", last]
  expect with_cleaned(written.map(name => name[..]), names => names.map(name => "{name}"))
    == written.map(name => cleaned(name))
}

test "a key is the library's" (name: Text) {
  var text = ""
  if is_printable_name(name) {
    add_key(edit text, cleaned(name))
    expect text == unicode.name_key(name.replace("\u{a0}", " ").replace("\u{200b}", ""))
  }
}
