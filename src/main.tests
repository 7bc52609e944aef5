// These tests run the real main on a simulated machine.
import random
import server/scenarios { CommandResult, run_command, write_file }
import ./samples { Few, catalog_of, fish, random_catalog }
import ./species { Salinity, Species, Tenths }
import ./end_to_end/helpers { lines_of_names, read_names, refusal, small, with_tool, write_species }

test "catalog prints its header and only the species that suit" with scenarios {
  with_tool(() => {
    header = small.lines()[0]
    stdout = """
      {header}
      Sunskipper,4.0,peaceful,omnivore,long,top,fresh,23.0,28.0,6.5,8.0,6.0,18.0
      Tigerjib,7.0,nippy,omnivore,short,middle,fresh,23.0,27.0,6.0,7.5,4.0,12.0
      Whiskerling,6.0,peaceful,omnivore,short,bottom,fresh,21.0,27.0,6.0,7.5,2.0,15.0

      """
    expect run_command("catalog -c small.csv --temp 23-27 --max-length 15.9")
      == CommandResult { stdout }
    expect run_command("--temp 23-27 catalog -c small.csv --max-length 1 --max-length 15.9")
      == CommandResult { stdout }
    expect run_command("catalog -c small.csv --salinity brackish")
      == CommandResult { stdout: "{header}\n" }
    expect run_command("catalog -c small.csv --without Nemo")
      == refusal("the catalog has no species named \"Nemo\"")
  })
}

test "find lists the communities among the species that suit the tank" with scenarios {
  with_tool(() => {
    stdout = """
      Search complete after 8 steps.
      Species that suit this tank: 5 of 8.

      1. 3 species in fresh water at 23 to 27 °C, pH 6.5 to 7.5, 6 to 15 dGH
         Barkrasper, Sunskipper, Whiskerling

      2. 3 species in fresh water at 23 to 27 °C, pH 6 to 7.5, 4 to 12 dGH
         Barkrasper, Tigerjib, Whiskerling

      3. 3 species in fresh water at 23 to 26 °C, pH 6.5 to 7, 6 to 10 dGH
         Glimmerfin, Sunskipper, Whiskerling

      End of list: 3 communities.

      """
    expect run_command("find -c small.csv --salinity fresh --temp 24-26 --ph 6.8-7 --dgh 8")
      == CommandResult { stdout }
  })
}

test "a favorite is kept when others are left out" with scenarios {
  with_tool(() => {
    stdout = """
      Search complete after 7 steps.
      Species that suit this tank: 5 of 8.

      1. 3 species in fresh water at 22 to 24 °C, pH 6.5 to 7, 8 to 10 dGH
         Glimmerfin, Stoneclinger, Whiskerling

      2. 2 species in fresh water at 23 to 27 °C, pH 6 to 7.5, 4 to 12 dGH
         Tigerjib, Whiskerling

      End of list: 2 communities.

      """
    options = "--max-length 7 --without ' sunskipper' --without SUNSKIPPER"
    expect run_command("find -c small.csv --with Whiskerling {options}") == CommandResult { stdout }
  })
}

test "an empty catalog has no species that suit" with scenarios {
  with_tool(() => {
    write_file("empty.csv", "{small.lines()[0]}\n")
    stdout = """
      Search complete after 0 steps.
      Species that suit this tank: 0 of 0.
      No community was found.

      End of list: 0 communities.

      """
    expect run_command("find -c empty.csv --max-length 10") == CommandResult { stdout }
  })
}

test "a tank that no species suits has no community" with scenarios {
  with_tool(() => {
    stdout = """
      Search complete after 0 steps.
      Species that suit this tank: 0 of 8.
      No community was found.

      End of list: 0 communities.

      """
    expect run_command("find -c small.csv --salinity brackish") == CommandResult { stdout }
  })
}

fn with_census(result: CommandResult, share: Str) -> CommandResult {
  (heading, some(rest)) = result.stdout.cut('\n') else panic("a search prints a heading")
  CommandResult { ..result, stdout: "{heading}\nSpecies that suit this tank: {share}.\n{rest}" }
}

test "a tank that every species suits only adds a line, even to a long list that's cut short"
    with scenarios {
  command = each("find", "find --max-steps 0", "find --top 1000000 --max-steps 3000")
  with_tool(() => {
    expect run_command("{command} --max-length 2000")
      == with_census(run_command(command), "1,000 of 1,000")
  })
}

test "favorites that don't suit are explained once each, and then those that clash" with scenarios {
  with_tool(() => {
    stdout = """
      No community can have all of these favorites.

      Tigerjib doesn't suit this tank:
      - Tigerjib is left out by --without.

      Stoneclinger doesn't suit this tank:
      - Stoneclinger needs 18 to 24 °C, but the tank has 24 to 26 °C.

      Tigerjib and Stoneclinger clash:
      - Tigerjib (nippy) would bully Stoneclinger (timid).

      """
    favorites = "--with tigerjib --with Whiskerling --with Stoneclinger --with Tigerjib"
    expect run_command("find -c small.csv {favorites} --temp 24-26 --without Tigerjib")
      == CommandResult { exit_code: 1, stdout }
  })
}

test "one favorite that doesn't suit is enough, but an unknown name comes first" with scenarios {
  with_tool(() => {
    stdout = """
      No community can have all of these favorites.

      Gulpmaw doesn't suit this tank:
      - Gulpmaw grows to 45 cm, but the limit is 44.9 cm.

      """
    command = "find -c small.csv --with Gulpmaw --max-length 44.9"
    expect run_command(command) == CommandResult { exit_code: 1, stdout }
    expect run_command("{command} {each("--with", "--without")} Nemo")
      == refusal("the catalog has no species named \"Nemo\"")
  })
}

test "favorites that suit the tank but clash are refused as if there were no tank" with scenarios {
  with_tool(() => {
    command = "find -c small.csv -w Tigerjib -w Sunskipper"
    expect run_command("{command} --max-length 7") == run_command(command)
  })
}

// Draws at least one tank option, and strikes out the species that each rules out. That's worked
// out from the catalog's columns, and should share no code with the real rules.
fn draw_tank(seed: Int, edit kept: List<Species>) -> Text {
  var rng = random.new(seed), options = List<Text>()
  everyone = kept.map(one => "{one.name}")
  var kinds = ["salinity", "temp", "ph", "dgh", "max-length", "without", "without"]
  rng.shuffle(edit kinds)
  for kind in kinds[..1 + rng.below(3)] {
    low = Tenths.units(2 + rng.below(5))
    high = low + Tenths.units(rng.below(2))
    salinity = Salinity.all[rng.below(2) * rng.below(3)]
    name = everyone[rng.below(everyone.size)]
    options.push(match kind {
      "salinity" => "--salinity {salinity.name}"
      "max-length" => "--max-length {high}"
      "without" => "--without '{name}'"
      else => "--{kind} {low}-{high}"
    })

    kept.retain(one => match kind {
      "salinity" => one.salinity == salinity
      "temp" => one.min_temp_c <= low and high <= one.max_temp_c
      "ph" => one.min_ph <= low and high <= one.max_ph
      "dgh" => one.min_dgh <= low and high <= one.max_dgh
      "max-length" => one.length_cm <= high
      else => one.name != name
    })
  }

  options.join(" ")
}

test "every command agrees with a catalog of just the species that suit" (
  seeds: (Int, Int),
  size: Few,
  top: Few,
  max_steps: Few?,
  favorite: Few?,
) with scenarios {
  set_time_limit(120s)
  all = random_catalog(seeds.0, size + 1).all_species()
  var kept = copy all
  options = "-c all.csv {draw_tank(seeds.1, edit kept)}"
  with_tool(() => {
    write_file("all.csv", catalog_of(all).to_csv())
    write_file("kept.csv", catalog_of(kept).to_csv())
    expect run_command("catalog {options}") == run_command("catalog -c kept.csv")
    for one in all {
      verdict = if kept.has(one) { "suits this tank.\n" } else { "doesn't suit this tank:\n- " }
      expect run_command("explain '{one.name}' {options}").stdout
        .starts_with("{one.name} {verdict}")
    }

    wanted = favorite.map(at => all[at % all.size])
    var search = "find --top {top + 1}"
    if max_steps is some(steps) { search.add(" --max-steps {steps}") }
    if wanted is some(one) { search.add(" --with '{one.name}'") }

    result = run_command("{search} {options}")
    if wanted is some(one) and not kept.has(one) {
      block = run_command("explain '{one.name}' {options}").stdout
      stdout = "No community can have all of these favorites.\n\n{block}"
      expect result == CommandResult { exit_code: 1, stdout }
    } else {
      alone = run_command("{search} -c kept.csv")
      expect result == with_census(alone, "{kept.size} of {all.size}")
    }
  })
}

test "--brief says what differs among the built-in species" with scenarios {
  with_tool(() => {
    stdout = """
      Search complete after 38 steps.
      Species that suit this tank: 48 of 1,000.

      1. 18 species in fresh water at 24 to 26 °C, pH 6.8 to 7.2, 8 to 10 dGH
         Ashen Sunskipper, Azure Sunskipper, Banded Whiskerling, Blushing Sunskipper,
         Bronze Whiskerling, Crimson Whiskerling, Crowned Whiskerling,
         Freckled Whiskerling, Gilded Sunskipper, Gilded Whiskerling,
         Harlequin Inkdart, Masked Sunskipper, Neon Sunskipper, Neon Whiskerling,
         Opal Sunskipper, Scarlet Wispling, Twilight Whiskerling, Violet Sunskipper

      2. 17 species in fresh water at 24 to 26 °C, pH 6.8 to 7.2, 8 to 11 dGH
         Amber Tigerjib, Azure Rootkeeper, Banded Whiskerling, Blushing Sunskipper,
         Crimson Tigerjib, Crimson Whiskerling, Crowned Whiskerling, Dappled Tigerjib,
         Freckled Whiskerling, Ghost Inkdart, Gilded Whiskerling, Ivory Tigerjib,
         Masked Sunskipper, Opal Sunskipper, Pearl Bubblewright, Scarlet Tigerjib,
         Twilight Whiskerling

      3. 17 species in fresh water at 24 to 26 °C, pH 6.8 to 7.2, 8 to 11 dGH
         Like 2, with Copper Barkrasper in place of Azure Rootkeeper.

      4. 17 species in fresh water at 24 to 26 °C, pH 6.8 to 7.2, 8 to 11 dGH
         Like 3, with Freckled Barkrasper in place of Copper Barkrasper.

      5. 17 species in fresh water at 24 to 26 °C, pH 6.8 to 7.2, 8 to 11 dGH
         Like 4, with Lemon Barkrasper in place of Freckled Barkrasper.

      6. 17 species in fresh water at 24 to 26 °C, pH 6.8 to 7.2, 8 to 11 dGH
         Like 5, with Midnight Barkrasper in place of Lemon Barkrasper.

      7. 17 species in fresh water at 24 to 26 °C, pH 6.8 to 7.2, 8 to 11 dGH
         Like 6, with Painted Whiskerling in place of Midnight Barkrasper.

      8. 17 species in fresh water at 24 to 26 °C, pH 6.8 to 7.2, 8 to 11 dGH
         Like 7, with Rusty Barkrasper in place of Painted Whiskerling.

      9. 17 species in fresh water at 24 to 26 °C, pH 6.8 to 7.2, 8 to 10 dGH
         Like 8, with Smoky Barkrasper in place of Rusty Barkrasper.

      10. 17 species in fresh water at 24 to 26 °C, pH 6.8 to 7.2, 8 to 11 dGH
         Ashen Sunskipper, Azure Rootkeeper, Azure Sunskipper, Banded Whiskerling,
         Blushing Sunskipper, Bronze Whiskerling, Crimson Whiskerling,
         Crowned Whiskerling, Freckled Whiskerling, Gilded Sunskipper,
         Gilded Whiskerling, Masked Sunskipper, Neon Sunskipper, Neon Whiskerling,
         Opal Sunskipper, Twilight Whiskerling, Violet Sunskipper

      Not listed: 8 more communities of 17 species. Raise --top to see more.

      End of list: 10 communities.

      """
    expect run_command("find --temp 24-26 --ph 6.8-7.2 --dgh 8-10 --brief")
      == CommandResult { stdout }
  })
}

fn fish_at(name: Str, min_temp_c: Tenths, max_temp_c: Tenths) -> Species {
  Species { ..fish(name), min_temp_c, max_temp_c, min_dgh: 5, max_dgh: 15 }
}

// These get along with each test's other species, and so are in every community of fresh water.
const regulars: List<Species> = [
  fish_at("Whiskerling", 20, 30),
  fish_at("Glimmerfin", 20, 30),
  fish_at("Sunskipper", 20, 30),
]

const rivals: List<Species> = [
  fish_at("Rusty Barkrasper", 20, 30),
  fish_at("copper Barkrasper", 23, 27),
  fish_at("Azure Rootkeeper", 20, 30),
  fish_at("Lemon Barkrasper", 24, 26),
  fish_at("Smoky Barkrasper", 20, 22),
].map(one => Species { ..one, temperament: :territorial, zone: :bottom })

test "a near copy is compared with the one directly above, even if that's one too" with scenarios {
  with_tool(() => {
    write_species(regulars + rivals)
    stdout = """
      Search complete after 7 steps.

      1. 4 species in fresh water at 20 to 30 °C, pH 6 to 7.5, 5 to 15 dGH
         Azure Rootkeeper, Glimmerfin, Sunskipper, Whiskerling

      2. 4 species in fresh water at 23 to 27 °C, pH 6 to 7.5, 5 to 15 dGH
         Like 1, with copper Barkrasper in place of Azure Rootkeeper.

      3. 4 species in fresh water at 24 to 26 °C, pH 6 to 7.5, 5 to 15 dGH
         Like 2, with Lemon Barkrasper in place of copper Barkrasper.

      4. 4 species in fresh water at 20 to 30 °C, pH 6 to 7.5, 5 to 15 dGH
         Like 3, with Rusty Barkrasper in place of Lemon Barkrasper.

      5. 4 species in fresh water at 20 to 22 °C, pH 6 to 7.5, 5 to 15 dGH
         Like 4, with Smoky Barkrasper in place of Rusty Barkrasper.

      End of list: 5 communities.

      """
    expect run_command("find -c fish.csv --brief") == CommandResult { stdout }
  })
}

test "a near copy can differ by two species, but not by three" with scenarios {
  with_tool(() => {
    write_species(
      regulars + [
        fish_at("Stoneclinger", 20, 21),
        fish_at("Frost Minnow", 20, 21),
        fish_at("Pebble Loach", 20, 21),
        fish_at("Banded Bubblewright", 22, 23),
        fish_at("Twilight Rootkeeper", 22, 23),
        fish_at("Scarlet Wispling", 24, 25),
        fish_at("harlequin Inkdart", 24, 25),
        fish_at("Tigerjib", 28, 30),
        Species { ..fish_at("Coralsprite", 20, 30), salinity: :marine },
      ]
    )
    stdout = """
      Search complete after 12 steps.

      1. 6 species in fresh water at 20 to 21 °C, pH 6 to 7.5, 5 to 15 dGH
         Frost Minnow, Glimmerfin, Pebble Loach, Stoneclinger, Sunskipper, Whiskerling

      2. 5 species in fresh water at 22 to 23 °C, pH 6 to 7.5, 5 to 15 dGH
         Banded Bubblewright, Glimmerfin, Sunskipper, Twilight Rootkeeper, Whiskerling

      3. 5 species in fresh water at 24 to 25 °C, pH 6 to 7.5, 5 to 15 dGH
         Like 2, with harlequin Inkdart and Scarlet Wispling in place of Banded Bubblewright and Twilight Rootkeeper.

      4. 4 species in fresh water at 28 to 30 °C, pH 6 to 7.5, 5 to 15 dGH
         Like 3, with Tigerjib in place of harlequin Inkdart and Scarlet Wispling.

      5. 1 species in marine water at 20 to 30 °C, pH 6 to 7.5, 5 to 15 dGH
         Coralsprite

      End of list: 5 communities.

      """
    expect run_command("find -c fish.csv --brief") == CommandResult { stdout }
  })
}

test "--brief works with favorites, a tank and --top" with scenarios {
  with_tool(() => {
    write_species(regulars + rivals)
    stdout = """
      Search complete after 5 steps.
      Species that suit this tank: 6 of 8.

      1. 4 species in fresh water at 23 to 27 °C, pH 6 to 7.5, 5 to 15 dGH
         copper Barkrasper, Glimmerfin, Sunskipper, Whiskerling

      2. 4 species in fresh water at 24 to 26 °C, pH 6 to 7.5, 5 to 15 dGH
         Like 1, with Lemon Barkrasper in place of copper Barkrasper.

      Not listed: 1 more community of 4 species. Raise --top to see more.

      End of list: 2 communities.

      """
    options = "--with sunskipper --without 'Azure Rootkeeper' --temp 25 --top 2"
    expect run_command("find -c fish.csv {options} --brief") == CommandResult { stdout }
  })
}

test "--brief works in a search that's cut short" with scenarios {
  with_tool(() => {
    write_species(regulars + rivals)
    stdout = """
      Search CUT SHORT by the step limit after 5 steps.

      1. 4 species in fresh water at 24 to 26 °C, pH 6 to 7.5, 5 to 15 dGH
         Glimmerfin, Lemon Barkrasper, Sunskipper, Whiskerling

      2. 4 species in fresh water at 20 to 30 °C, pH 6 to 7.5, 5 to 15 dGH
         Like 1, with Rusty Barkrasper in place of Lemon Barkrasper.

      3. 4 species in fresh water at 20 to 22 °C, pH 6 to 7.5, 5 to 15 dGH
         Like 2, with Smoky Barkrasper in place of Rusty Barkrasper.

      The search was cut short, so it may have missed larger or equal communities.
      Raise --max-steps, or narrow the search with --with.

      """
    expect run_command("find -c fish.csv --brief --max-steps 5")
      == CommandResult { exit_code: 3, stdout }
  })
}

test "--brief changes nothing if too few species are shared, or favorites clash" with scenarios {
  command = "find -c small.csv {each("", "--temp 24-26 --with Sunskipper --with Tigerjib")}"
  with_tool(() => {
    expect run_command("{command} --brief") == run_command(command)
  })
}

// Reads the names on each side of "in place of" as a user would, with no catalog to go by.
fn read_sides(words: Str) -> List<List<Text>> {
  var sides: List<List<Text>> = [[]], item = ""
  for char in "{words} and ".chars {
    item.push_char(char)
    if item.starts_with(`"`) and item.count(`"`) % 2 == 1 { continue }

    name = item.strip_suffix(" and ") else item.strip_suffix(" in place of ") else continue
    sides[sides.size - 1].append(read_names(name))
    if item.ends_with(" in place of ") { sides.push([]) }
    item.clear()
  }

  sides
}

// Works out the near copies from the full output alone, and should share no code with the real
// rule.
fn expect_brief_form(full: Str, brief: Str) {
  (blocks, brief_blocks) = (full.split_text("\n\n").list(), brief.split_text("\n\n").list())
  expect brief_blocks.size == blocks.size

  var above = List<Text>()
  for number, block in blocks {
    names = block.lines().filter_map(line => line.strip_prefix("   ")).flat_map(read_names)
    added = names.filter(name => not above.has(name))
    dropped = above.filter(name => not names.has(name))
    if names.count(name => above.has(name)) >= 3 and added.size <= 2 and dropped.size <= 2 {
      start = "{block.lines()[0]}\n   Like {number - 1}, with "
      words = brief_blocks[number].strip_prefix(start)?.strip_suffix(".")
      expect words.map(read_sides) == [added, dropped]
    } else {
      expect brief_blocks[number] == block
    }

    above = names
  }
}

test "whatever the species are called, --brief reads back as the full list" (
  seed: Int,
  size: Few,
  top: Few,
  max_steps: Few?,
) with scenarios {
  pieces = ["and", "in place of", "in", "place of", "with", "a", "é.", ",", `"`]
  var rng = random.new(seed), species = List<Species>()
  for one in random_catalog(seed, size + 10, variety: 3).all_species() {
    name = List.filled_by(rng.between(1, 4), _ => pieces[rng.below(pieces.size)]).join(" ")
    if species.all(other => other.name != name) { species.push(Species { ..one, name }) }
  }

  var command = "find -c fish.csv --top {top + 1}"
  if max_steps is some(steps) { command.add(" --max-steps {steps}") }
  with_tool(() => {
    write_species(species)
    (full, brief) = (run_command(command), run_command("{command} --brief"))
    expect brief.exit_code == full.exit_code and brief.stderr == ""
    expect_brief_form(full.stdout, brief.stdout)
  })
}

test "a name that has \"and\" is quoted in a sentence, but not in a list" with scenarios {
  with_tool(() => {
    write_species(regulars + [fish_at("Black and Gold", 20, 21), fish_at("Tetra, neon", 22, 23)])
    expect lines_of_names("find -c fish.csv --brief") == [
      "Black and Gold, Glimmerfin, Sunskipper, Whiskerling",
      `Like 1, with "Tetra, neon" in place of "Black and Gold".`,
    ]
  })
}
