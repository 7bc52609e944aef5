// The sentences that `find --brief` prints for near copies.
import random
import server/scenarios { CommandResult, run_command }
import /src/samples { Few, fish, random_catalog }
import /src/species { Species, Tenths }
import ./helpers { lines_of_names, read_names, with_tool, write_species }

fn fish_at(name: Str, min_temp_c: Tenths, max_temp_c: Tenths) -> Species {
  Species { ..fish(name), min_temp_c, max_temp_c, min_dgh: 5, max_dgh: 15 }
}

// These get along with each test's other species, and so are in every community of fresh water.
const regulars: List<Species> = [
  fish_at("Whiskerling", 20, 30),
  fish_at("Glimmerfin", 20, 30),
  fish_at("Sunskipper", 20, 30),
]

const rivals: List<Species> = [
  fish_at("Rusty Barkrasper", 20, 30),
  fish_at("copper Barkrasper", 23, 27),
  fish_at("Azure Rootkeeper", 20, 30),
  fish_at("Lemon Barkrasper", 24, 26),
  fish_at("Smoky Barkrasper", 20, 22),
].map(one => Species { ..one, temperament: :territorial, zone: :bottom })

// Reads the names on each side of "in place of" as a user would, with no catalog to go by.
fn read_sides(words: Str) -> List<List<Text>> {
  var sides: List<List<Text>> = [[]], item = ""
  for char in "{words} and ".chars {
    item.push_char(char)
    if item.starts_with(`"`) and item.count(`"`) % 2 == 1 { continue }

    name = item.strip_suffix(" and ") else item.strip_suffix(" in place of ") else continue
    sides[sides.size - 1].append(read_names(name))
    if item.ends_with(" in place of ") { sides.push([]) }
    item.clear()
  }

  sides
}

// Works out the near copies from the full output alone, and should share no code with the real
// rule.
fn expect_brief_form(full: Str, brief: Str) {
  (blocks, brief_blocks) = (full.split_text("\n\n").list(), brief.split_text("\n\n").list())
  expect brief_blocks.size == blocks.size

  var above = List<Text>()
  for number, block in blocks {
    names = block.lines().filter_map(line => line.strip_prefix("   ")).flat_map(read_names)
    added = names.filter(name => not above.has(name))
    dropped = above.filter(name => not names.has(name))
    if names.count(name => above.has(name)) >= 3 and added.size <= 2 and dropped.size <= 2 {
      start = "{block.lines()[0]}\n   Like {number - 1}, with "
      words = brief_blocks[number].strip_prefix(start)?.strip_suffix(".")
      expect words.map(read_sides) == [added, dropped]
    } else {
      expect brief_blocks[number] == block
    }

    above = names
  }
}

test "--brief says what differs among the built-in species" with scenarios {
  with_tool(() => {
    stdout = """
      Search complete after 38 steps.
      Species that suit this tank: 48 of 1,000.

      1. 18 species in fresh water at 24 to 26 °C, pH 6.8 to 7.2, 8 to 10 dGH
         Ashen Sunskipper, Azure Sunskipper, Banded Whiskerling, Blushing Sunskipper,
         Bronze Whiskerling, Crimson Whiskerling, Crowned Whiskerling,
         Freckled Whiskerling, Gilded Sunskipper, Gilded Whiskerling,
         Harlequin Inkdart, Masked Sunskipper, Neon Sunskipper, Neon Whiskerling,
         Opal Sunskipper, Scarlet Wispling, Twilight Whiskerling, Violet Sunskipper

      2. 17 species in fresh water at 24 to 26 °C, pH 6.8 to 7.2, 8 to 11 dGH
         Amber Tigerjib, Azure Rootkeeper, Banded Whiskerling, Blushing Sunskipper,
         Crimson Tigerjib, Crimson Whiskerling, Crowned Whiskerling, Dappled Tigerjib,
         Freckled Whiskerling, Ghost Inkdart, Gilded Whiskerling, Ivory Tigerjib,
         Masked Sunskipper, Opal Sunskipper, Pearl Bubblewright, Scarlet Tigerjib,
         Twilight Whiskerling

      3. 17 species in fresh water at 24 to 26 °C, pH 6.8 to 7.2, 8 to 11 dGH
         Like 2, with Copper Barkrasper in place of Azure Rootkeeper.

      4. 17 species in fresh water at 24 to 26 °C, pH 6.8 to 7.2, 8 to 11 dGH
         Like 3, with Freckled Barkrasper in place of Copper Barkrasper.

      5. 17 species in fresh water at 24 to 26 °C, pH 6.8 to 7.2, 8 to 11 dGH
         Like 4, with Lemon Barkrasper in place of Freckled Barkrasper.

      6. 17 species in fresh water at 24 to 26 °C, pH 6.8 to 7.2, 8 to 11 dGH
         Like 5, with Midnight Barkrasper in place of Lemon Barkrasper.

      7. 17 species in fresh water at 24 to 26 °C, pH 6.8 to 7.2, 8 to 11 dGH
         Like 6, with Painted Whiskerling in place of Midnight Barkrasper.

      8. 17 species in fresh water at 24 to 26 °C, pH 6.8 to 7.2, 8 to 11 dGH
         Like 7, with Rusty Barkrasper in place of Painted Whiskerling.

      9. 17 species in fresh water at 24 to 26 °C, pH 6.8 to 7.2, 8 to 10 dGH
         Like 8, with Smoky Barkrasper in place of Rusty Barkrasper.

      10. 17 species in fresh water at 24 to 26 °C, pH 6.8 to 7.2, 8 to 11 dGH
         Ashen Sunskipper, Azure Rootkeeper, Azure Sunskipper, Banded Whiskerling,
         Blushing Sunskipper, Bronze Whiskerling, Crimson Whiskerling,
         Crowned Whiskerling, Freckled Whiskerling, Gilded Sunskipper,
         Gilded Whiskerling, Masked Sunskipper, Neon Sunskipper, Neon Whiskerling,
         Opal Sunskipper, Twilight Whiskerling, Violet Sunskipper

      Not listed: 8 more communities of 17 species. Raise --top to see more.

      End of list: 10 communities.

      """
    expect run_command("find --temp 24-26 --ph 6.8-7.2 --dgh 8-10 --brief")
      == CommandResult { stdout }
  })
}

test "a near copy is compared with the one directly above, even if that's one too" with scenarios {
  with_tool(() => {
    write_species(regulars + rivals)
    stdout = """
      Search complete after 7 steps.

      1. 4 species in fresh water at 20 to 30 °C, pH 6 to 7.5, 5 to 15 dGH
         Azure Rootkeeper, Glimmerfin, Sunskipper, Whiskerling

      2. 4 species in fresh water at 23 to 27 °C, pH 6 to 7.5, 5 to 15 dGH
         Like 1, with copper Barkrasper in place of Azure Rootkeeper.

      3. 4 species in fresh water at 24 to 26 °C, pH 6 to 7.5, 5 to 15 dGH
         Like 2, with Lemon Barkrasper in place of copper Barkrasper.

      4. 4 species in fresh water at 20 to 30 °C, pH 6 to 7.5, 5 to 15 dGH
         Like 3, with Rusty Barkrasper in place of Lemon Barkrasper.

      5. 4 species in fresh water at 20 to 22 °C, pH 6 to 7.5, 5 to 15 dGH
         Like 4, with Smoky Barkrasper in place of Rusty Barkrasper.

      End of list: 5 communities.

      """
    expect run_command("find -c fish.csv --brief") == CommandResult { stdout }
  })
}

test "a near copy can differ by two species, but not by three" with scenarios {
  with_tool(() => {
    write_species(
      regulars + [
        fish_at("Stoneclinger", 20, 21),
        fish_at("Frost Minnow", 20, 21),
        fish_at("Pebble Loach", 20, 21),
        fish_at("Banded Bubblewright", 22, 23),
        fish_at("Twilight Rootkeeper", 22, 23),
        fish_at("Scarlet Wispling", 24, 25),
        fish_at("harlequin Inkdart", 24, 25),
        fish_at("Tigerjib", 28, 30),
        Species { ..fish_at("Coralsprite", 20, 30), salinity: :marine },
      ]
    )
    stdout = """
      Search complete after 12 steps.

      1. 6 species in fresh water at 20 to 21 °C, pH 6 to 7.5, 5 to 15 dGH
         Frost Minnow, Glimmerfin, Pebble Loach, Stoneclinger, Sunskipper, Whiskerling

      2. 5 species in fresh water at 22 to 23 °C, pH 6 to 7.5, 5 to 15 dGH
         Banded Bubblewright, Glimmerfin, Sunskipper, Twilight Rootkeeper, Whiskerling

      3. 5 species in fresh water at 24 to 25 °C, pH 6 to 7.5, 5 to 15 dGH
         Like 2, with harlequin Inkdart and Scarlet Wispling in place of Banded Bubblewright and Twilight Rootkeeper.

      4. 4 species in fresh water at 28 to 30 °C, pH 6 to 7.5, 5 to 15 dGH
         Like 3, with Tigerjib in place of harlequin Inkdart and Scarlet Wispling.

      5. 1 species in marine water at 20 to 30 °C, pH 6 to 7.5, 5 to 15 dGH
         Coralsprite

      End of list: 5 communities.

      """
    expect run_command("find -c fish.csv --brief") == CommandResult { stdout }
  })
}

test "--brief works with favorites, a tank and --top" with scenarios {
  with_tool(() => {
    write_species(regulars + rivals)
    stdout = """
      Search complete after 5 steps.
      Species that suit this tank: 6 of 8.

      1. 4 species in fresh water at 23 to 27 °C, pH 6 to 7.5, 5 to 15 dGH
         copper Barkrasper, Glimmerfin, Sunskipper, Whiskerling

      2. 4 species in fresh water at 24 to 26 °C, pH 6 to 7.5, 5 to 15 dGH
         Like 1, with Lemon Barkrasper in place of copper Barkrasper.

      Not listed: 1 more community of 4 species. Raise --top to see more.

      End of list: 2 communities.

      """
    options = "--with sunskipper --without 'Azure Rootkeeper' --temp 25 --top 2"
    expect run_command("find -c fish.csv {options} --brief") == CommandResult { stdout }
  })
}

test "--brief works in a search that's cut short" with scenarios {
  with_tool(() => {
    write_species(regulars + rivals)
    stdout = """
      Search CUT SHORT by the step limit after 5 steps.

      1. 4 species in fresh water at 24 to 26 °C, pH 6 to 7.5, 5 to 15 dGH
         Glimmerfin, Lemon Barkrasper, Sunskipper, Whiskerling

      2. 4 species in fresh water at 20 to 30 °C, pH 6 to 7.5, 5 to 15 dGH
         Like 1, with Rusty Barkrasper in place of Lemon Barkrasper.

      3. 4 species in fresh water at 20 to 22 °C, pH 6 to 7.5, 5 to 15 dGH
         Like 2, with Smoky Barkrasper in place of Rusty Barkrasper.

      The search was cut short, so it may have missed larger or equal communities.
      Raise --max-steps, or narrow the search with --with.

      """
    expect run_command("find -c fish.csv --brief --max-steps 5")
      == CommandResult { exit_code: 3, stdout }
  })
}

test "--brief changes nothing if too few species are shared, or favorites clash" with scenarios {
  command = "find -c small.csv {each("", "--temp 24-26 --with Sunskipper --with Tigerjib")}"
  with_tool(() => {
    expect run_command("{command} --brief") == run_command(command)
  })
}

test "a name that has \"and\" is quoted in a sentence, but not in a list" with scenarios {
  with_tool(() => {
    write_species(regulars + [fish_at("Black and Gold", 20, 21), fish_at("Tetra, neon", 22, 23)])
    expect lines_of_names("find -c fish.csv --brief") == [
      "Black and Gold, Glimmerfin, Sunskipper, Whiskerling",
      `Like 1, with "Tetra, neon" in place of "Black and Gold".`,
    ]
  })
}

test "whatever the species are called, --brief reads back as the full list" (
  seed: Int,
  size: Few,
  top: Few,
  max_steps: Few?,
) with scenarios {
  pieces = ["and", "in place of", "in", "place of", "with", "a", "é.", ",", `"`]
  var rng = random.new(seed), species = List<Species>()
  for one in random_catalog(seed, size + 10, variety: 3).all_species() {
    name = List.filled_by(rng.between(1, 4), _ => pieces[rng.below(pieces.size)]).join(" ")
    if species.all(other => other.name != name) { species.push(Species { ..one, name }) }
  }

  var command = "find -c fish.csv --top {top + 1}"
  if max_steps is some(steps) { command.add(" --max-steps {steps}") }
  with_tool(() => {
    write_species(species)
    (full, brief) = (run_command(command), run_command("{command} --brief"))
    expect brief.exit_code == full.exit_code and brief.stderr == ""
    expect_brief_form(full.stdout, brief.stdout)
  })
}
