// What a species' name is. The same rules apply in a catalog and on the command line.
//
// 1. A name is written as any text that's printable and not blank.
// 2. It's cleaned by making its odd spaces plain, and then trimming it. That's what gets printed.
// 3. Its key is the clean name in lower case. Names match and sort by their keys.
//
// The readers of a catalog only test the first rule. `Catalog` applies the other two, both to the
// names that it's made from and to those that it's asked for.
import unicode

// A name that's pasted from a web page may have these, which nobody can see or would type.
const no_break_space = '\u{a0}'
const zero_width_space = '\u{200b}'
const odd_spaces: [Text; 2] = ["{no_break_space}", "{zero_width_space}"]

pub type Name = Text where is_printable_name(it), "can't be blank or have control characters"

pub fn is_printable_name(written: Str) -> Bool {
  written.chars.any(char => not char.is_space() and char != zero_width_space)
    and not written.chars.any(char => char.is_unsafe_to_print())
}

pub fn with_plain_spaces(written: Str) -> Text {
  var plain = ""
  plain.reserve(written.size)
  for char in written.chars {
    if char != zero_width_space {
      plain.push_char(if char == no_break_space { ' ' } else { char })
    }
  }

  plain
}

pub fn cleaned(written: Str) -> Text { unicode.trim(with_plain_spaces(written)) }

pub fn key(name: Str) -> Text { unicode.name_key(name) }

// The rest do the same for a whole catalog, where allocating for each name would be slow.

// Passes on `cleaned` of each name, having copied only those with odd spaces.
pub inline fn with_cleaned<T: Owned, E>(take names: List<Str>, then: fn([Str]) -> T fails E) -> T
    fails E {
  var copies = List<(Size, Text)>()
  for at, name in names {
    if has_odd_spaces(name) { copies.push((at, with_plain_spaces(name))) }
  }

  for (at, plain) in copies { names[at] = plain }
  for edit name in names { name = unicode.trim(name) }
  then(names)
}

fn has_odd_spaces(written: Str) -> Bool {
  not written.is_ascii() and odd_spaces.any(space => written.contains(space))
}

// Adds `key` of a clean name.
pub fn add_key(edit text: Text, name: Str) {
  if not name.is_ascii() { return text.add(key(name)) }

  start = text.size
  text.add(name)
  text.lower_from(start)
}
