import random
import ./samples { fish, random_catalog }

const header = "name,length_cm,temperament,diet,fins,zone,salinity,"
  + "min_temp_c,max_temp_c,min_ph,max_ph,min_dgh,max_dgh\n"

const row = "Tetra,5,peaceful,herbivore,short,middle,fresh,22,26,6,7.5,4,12\n"

// Returns the catalog as it would be printed, or else why it's refused.
fn outcome(text: Str, skips_quick_reader: Bool = false) -> Text {
  catalog = (if skips_quick_reader {
    Catalog.from_any_csv(text)
  } else {
    Catalog.from_csv(text)
  }) catch e {
    return "{e}"
  }

  catalog.to_csv()
}

test "a row is read as a species" {
  expect Catalog.from_csv(header + row).all_species() == [fish("Tetra")]
  expect Catalog.from_csv(header + "  " + row).all_species() == [fish("Tetra")]
  expect Catalog.from_csv(header).all_species().is_empty()
}

test "two columns of notes with the same heading are ignored" {
  text = header.replace("\n", ",notes,notes\n") + row.replace("\n", ",hardy,cheap\n")
  expect Catalog.from_csv(text).all_species() == [fish("Tetra")]
}

// Each extra column is a heading and a place among the others. Its cell would do for a name or
// zone.
fn with_columns(extras: [(Text, u8)]) -> Text {
  var headings = header.trim().split(',').map(cell => "{cell}")
  var cells = row.trim().split(',').map(cell => "{cell}")
  for (heading, place) in extras {
    at = Int(place) % (cells.size + 1)
    headings.insert(at, heading)
    cells.insert(at, "top")
  }

  "{headings.join(",")}\n{cells.join(",")}\n"
}

test "unknown columns are ignored wherever they are, and a known one can't be repeated" (
  drawn: List<(u8, u8)>,
  repeat: (u8, u8),
) {
  unknown = ["notes", "source", "", "Name"]
  var extras = drawn.map(((which, place)) => ("{unknown[Int(which) % unknown.size]}", place))
  expect Catalog.from_csv(with_columns(extras)).all_species() == [fish("Tetra")]

  known = header.trim().split(',').list()
  extras.push(("{known[Int(repeat.0) % known.size]}", repeat.1))
  expect outcome(with_columns(extras)) == "two columns have the same name, on line 1"
}

// Each row has its note in the same place, and the first note is the heading.
fn with_notes(notes: [Text], place: u8, line_end: Str) -> Text {
  var text = ""
  for at, note in notes {
    line = if at == 0 { header } else { row.replace("Tetra", "Tetra {at}") }
    var cells = line.trim().split(',').map(cell => "{cell}")
    cells.insert(Int(place) % (cells.size + 1), note)
    text.add("{cells.join(",")}{line_end}")
  }

  text
}

test "whatever quotes are typed in its notes, a catalog that's accepted has all of its species" (
  drawn: [u8; 5],
  place: u8,
) {
  typed = ["", "shy", `"`, `""`, `"shy`, `grows to 5"`, `"shy"`, "\"shy,\nhardy\""]
  notes = drawn.map(which => "{typed[Int(which) % typed.size]}")
  catalog = Catalog.from_csv(with_notes(notes, place, each("\n", "\r\n"))) catch _ { return }
  expect catalog.size() == 4
}

test "a catalog is refused just if a cell has a line break and 13 commas, and is told where" (
  seed: Int,
  place: u8,
) {
  var rng = random.new(seed), notes = List<Text>(), line = 1, first_bad: Int? = none
  pieces = [",", ",,,,", ",,,,,,", ", shy", `""`, "é", "\n", "\r\n", "\r"]
  for _ in 0..4 {
    note = List.filled_by(rng.below(9), _ => pieces[rng.below(pieces.size)]).join("")
    if (note.has('\n') or note.has('\r')) and note.count(",") >= 13 {
      first_bad = first_bad else line
    }

    notes.push("\"{note}\"")
    line += 1 + note.count("\n")
  }

  text = "{each("", "\u{feff}")}{with_notes(notes, place, each("\n", "\r\n"))}"
  answer = outcome(text)
  if first_bad is some(number) {
    expect answer.starts_with("a stray quote") and answer.ends_with(" on line {number}")
  } else {
    expect answer.lines().size == 4
  }
}

test "a quote that CSV doesn't allow is still refused as that" {
  (first, second, kind, line) = each(
    (`grows to 5"`, `"`, csv.ErrorKind.bare_quote, 2),
    (`"`, `"shy"`, csv.ErrorKind.text_after_quote, 3),
    (`"`, "shy", csv.ErrorKind.unclosed_quote, 2),
  )
  expect outcome(with_notes(["notes", first, second], 13, "\n"))
    == "{csv.ParseError { line, kind }}"
}

test "species are sorted and found by name, whatever its case" {
  catalog = Catalog.of([fish("Zebra"), fish("Émeraude"), fish("angel"), fish("Barb")])
  expect catalog.all_species().map(one => "{one.name}") == ["angel", "Barb", "Zebra", "Émeraude"]
  expect catalog.find(" BARB ") == 1
  expect catalog.find("émeraude") == 3
  expect catalog.find("angel") == 0
  expect catalog.find(each("", "Bar", "Barbs", "Ünknown")) is none
}

test "a name is found even if it's written with odd spaces" {
  catalog = Catalog.of([fish("Angel"), fish("Neon Tetra")])
  expect catalog.find(each("Neon\u{a0}Tetra", "\u{200b} neon tet\u{200b}ra\u{a0}")) == 1
}

test "ß matches and sorts as ss" {
  catalog = Catalog.of([fish("Weitfisch"), fish("Weißfisch")])
  expect catalog.find("WEISSFISCH") == 0
}

test "a catalog that's written reads back the same" {
  catalog = Catalog.of([fish("Plain"), fish("Barb, \"golden\"")])
  expect Catalog.from_csv(catalog.to_csv()).all_species() == catalog.all_species()
}

test "part of a catalog is the same as a catalog of just those species" {
  barb = Species { ..fish("Barb, \"golden\""), length_cm: 9 }
  catalog = Catalog.of([fish("Angel, marble"), barb, fish("Cory"), fish("Danio")])
  expect catalog.only([1, 3]) == Catalog.of([fish("Danio"), barb])
  expect catalog.only([]) == Catalog.of([])
}

test "a faulty catalog is refused, with the reason" {
  expect outcome(header + row + row.replace("Tetra", "TETRA "))
    == "more than one species is named \"TETRA\""
  expect outcome(header + row.replace("Tetra", each(" ", "Te\u{1b}tra")))
    == "name: can't be blank or have control characters, on line 2"
  expect outcome(header + row.replace("Tetra,5", "Tetra,0"))
    == "length_cm: must be from 0.1 to 2000, on line 2"
  expect outcome(header + row.replace("22,26", "26,22"))
    == "min_temp_c is above max_temp_c, on line 2"
  expect outcome(header + row.replace("6,7.5", "8,7.5")) == "min_ph is above max_ph, on line 2"
  expect outcome(header + row.replace("4,12", "13,12")) == "min_dgh is above max_dgh, on line 2"
  expect outcome(header + row.replace("7.5", "14.1")) == "max_ph: must be from 0 to 14, on line 2"
  expect outcome(header + row.replace("7.5", "7.55"))
    == "max_ph: must be a number with at most 1 decimal places, on line 2"
  expect outcome(header + row + "Barb,5\n")
    == "a row has a different number of cells than the header, on line 3"
  expect outcome(header + row.replace("peaceful", "grumpy"))
    .starts_with("temperament: must be one of")
}

test "the first name to repeat is the one that's reported" {
  rows = ["b", "a", "c", "B", "A", "b "].map(name => row.replace("Tetra", name)).join("")
  expect outcome(header + rows) == "more than one species is named \"B\""
}

const oddities = [
  "",
  " ",
  ",",
  ".",
  "\"",
  "\r",
  "\n",
  "\r\n",
  "\t",
  "0",
  "9",
  "00",
  "2000",
  "1000.1",
  "-",
  "+",
  "e1",
  "é",
  "\u{a0}",
  "\u{85}",
  "\u{feff}",
  "\u{7f}",
  "top",
  "Tetra",
]

test "usual catalogs are read by the quick reader, as by the full one" (seed: Int) {
  usual = random_catalog(seed, 8, variety: 200).to_csv().replace("Fish 000003", " Émeraude\u{a0}")
  text = each(usual, usual.replace("\n", "\r\n"), "{usual.trim_end()}")
  expect simple_csv.read(text) is not none
  expect outcome(text) == outcome(text, skips_quick_reader: true)
}

test "the quick reader and the full one agree, whatever is put in a row or over part of it" {
  rows = row + row.replace("Tetra,5", "Barb,12.5")
  oddity = each(oddities)
  for at in 0..=rows.size {
    for replaced in [0, 1, 2] {
      text = "{header}{rows[..at]}{oddity}{rows[min(at + replaced, rows.size)..]}"
      if simple_csv.read(text) is not none {
        expect outcome(text) == outcome(text, skips_quick_reader: true)
      }
    }
  }
}
