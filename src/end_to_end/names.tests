// How names are cleaned and matched, and how a list quotes them.
import random
import server/scenarios { CommandResult, run_command }
import /src/samples { Few, fish }
import ./helpers {
  lines_of_names, read_names, refusal, small, with_tool, write_cells, write_species,
}

// Returns a name that looks the same.
fn disguised(name: Str, edit rng: random.Rng) -> Text {
  var text = "\u{200b}".repeat(rng.below(2))
  for char in name.chars {
    text.push_char(if char == ' ' and rng.chance(0.5) { '\u{a0}' } else { char })
    text.add("\u{200b}".repeat(rng.below(2) * rng.below(3)))
  }

  text
}

fn answers_about(names: [Text], asked: [Text]) -> List<CommandResult> {
  write_cells(small.lines(), "name", names)
  [
    "catalog --without '{asked[0]}'",
    "find --with '{asked[1]}'",
    "explain '{asked[0]}' '{asked[2]}'",
  ].map(command => run_command("{command} -c fish.csv"))
}

test "in a name, a no-break space is a space and a zero-width one is nothing" with scenarios {
  with_tool(() => {
    write_cells(small.lines(), "name", [
      "Neon\u{a0}Tetra",
      "Neon Zebra",
      "\u{200b} Whisker\u{200b}ling",
    ])
    stdout = """
      Search complete after 2 steps.

      1. 4 species in fresh water at 23 to 24 °C, pH 6.5 to 7, 8 to 10 dGH
         Neon Tetra, Neon Zebra, Stoneclinger, Whiskerling

      End of list: 1 community.

      """
    expect run_command("find -c fish.csv --with 'Neon Tetra' --with 'neon\u{a0}zebra\u{200b}'")
      == CommandResult { stdout }
  })
}

test "a typed name is cleaned too, and a refusal keeps only the spaces around it" with scenarios {
  with_tool(() => {
    expect run_command("explain -c small.csv Tigerjib '\u{a0}TIGER\u{200b}JIB'")
      == refusal("name two different species")
    expect run_command("catalog -c small.csv --without 'Neon\u{a0}Tet\u{200b}ra'")
      == refusal(`the catalog has no species named "Neon Tetra"`)
    expect run_command("catalog -c small.csv --without '\u{a0}Nemo '")
      == refusal(`the catalog has no species named " Nemo "`)
  })
}

test "a name that only looks new, or only looks like a name, is refused" with scenarios {
  with_tool(() => {
    write_cells(small.lines(), "name", ["Neon Tetra", "Neon\u{a0}Tetra"])
    expect run_command("catalog -c fish.csv")
      == refusal("fish.csv: more than one species is named \"Neon Tetra\"")
    write_cells(small.lines(), "name", ["Glimmerfin", "\u{200b}"])
    expect run_command("find -c fish.csv")
      == refusal("fish.csv: name: can't be blank or have control characters, on line 3")
  })
}

test "no answer or refusal changes if names are swapped for ones that look the same" (seed: Int)
    with scenarios {
  // These make some twins and blanks. A name in quotes takes the file to the full CSV reader.
  pieces = [" ", "a b", "A B", "Neon Tetra", " and ", "e\u{301}", "é"]
  quote = each("", `"`)
  var rng = random.new(seed)
  names = List.filled_by(4, _ => {
    List.filled_by(rng.between(1, 4), _ => pieces[rng.below(pieces.size)]).join("")
  })

  // The first name that's asked about isn't always in the catalog.
  asked = [names[3 * rng.below(2)], names[1], names[2]]
  cells = names[..3].map(name => "{quote}{disguised(name, edit rng)}{quote}")
  typed = asked.map(name => disguised(name, edit rng))
  with_tool(() => {
    expect answers_about(cells, typed) == answers_about(names[..3], asked)
  })
}

test "a name with a comma is quoted in a list, and nowhere else" with scenarios {
  with_tool(() => {
    write_species(["Tetra, neon", "Tetra, ember", `Pleco "L46"`].map(fish))
    expect lines_of_names("find -c fish.csv --top 1000000 --with 'tetra, NEON'")
      == [`Pleco "L46", "Tetra, ember", "Tetra, neon"`]
    expect run_command("explain -c fish.csv 'Tetra, ember' 'Tetra, neon'")
      == CommandResult { stdout: "Tetra, ember and Tetra, neon get along.\n" }
    expect run_command(`find -c fish.csv --with '"Tetra, neon"'`)
      == refusal(`the catalog has no species named ""Tetra, neon""`)
  })
}

test "a name that begins with a quote is quoted, and its own quotes are doubled" with scenarios {
  with_tool(() => {
    write_species([`Ram, "gold"`, `"Blue" Dart`, "Angel"].map(fish))
    expect lines_of_names("find -c fish.csv") == [`"""Blue"" Dart", Angel, "Ram, ""gold"""`]
  })
}

test "quotes count toward a line's width" with scenarios {
  with_tool(() => {
    write_species(
      ["Tetra, black phantom", "Tetra, ember", "Tetra, green neon", "Tetra, rummy-nose"].map(fish)
    )
    expect lines_of_names("find -c fish.csv")
      == [`"Tetra, black phantom", "Tetra, ember", "Tetra, green neon",`, `"Tetra, rummy-nose"`]
  })
}

test "whatever its species are called, a community can be read back, in order" (
  seed: Int,
  size: Few,
) with scenarios {
  pieces = [",", ", ", `"`, `""`, " ", "'", "a", "é", "black phantom"]
  var rng = random.new(seed), names = List<Text>()
  for _ in 0..size {
    name = List.filled_by(rng.between(1, 7), _ => pieces[rng.below(pieces.size)]).join("")
    if not name.is_blank() { names.push_unique(name.trim()) }
  }

  with_tool(() => {
    write_species(names.map(name => fish(name)))
    lines = lines_of_names("find -c fish.csv")
    expect lines.flat_map(line => read_names(line)) == names.sorted()
    expect lines.all(line => 3 + line.char_count() <= 80 or read_names(line).size == 1)
  })
}
