// How the tank options narrow `find` and `catalog`, and that all three commands agree.
import random
import server/scenarios { CommandResult, run_command, write_file }
import /src/samples { Few, catalog_of, random_catalog }
import /src/species { Salinity, Species, Tenths }
import ./helpers { refusal, small, with_tool }

fn with_census(result: CommandResult, share: Str) -> CommandResult {
  (heading, some(rest)) = result.stdout.cut('\n') else panic("a search prints a heading")
  CommandResult { ..result, stdout: "{heading}\nSpecies that suit this tank: {share}.\n{rest}" }
}

// Draws at least one tank option, and strikes out the species that each rules out. That's worked
// out from the catalog's columns, and should share no code with the real rules.
fn draw_tank(seed: Int, edit kept: List<Species>) -> Text {
  var rng = random.new(seed), options = List<Text>()
  everyone = kept.map(one => "{one.name}")
  var kinds = ["salinity", "temp", "ph", "dgh", "max-length", "without", "without"]
  rng.shuffle(edit kinds)
  for kind in kinds[..1 + rng.below(3)] {
    low = Tenths.units(2 + rng.below(5))
    high = low + Tenths.units(rng.below(2))
    salinity = Salinity.all[rng.below(2) * rng.below(3)]
    name = everyone[rng.below(everyone.size)]
    options.push(match kind {
      "salinity" => "--salinity {salinity.name}"
      "max-length" => "--max-length {high}"
      "without" => "--without '{name}'"
      else => "--{kind} {low}-{high}"
    })

    kept.retain(one => match kind {
      "salinity" => one.salinity == salinity
      "temp" => one.min_temp_c <= low and high <= one.max_temp_c
      "ph" => one.min_ph <= low and high <= one.max_ph
      "dgh" => one.min_dgh <= low and high <= one.max_dgh
      "max-length" => one.length_cm <= high
      else => one.name != name
    })
  }

  options.join(" ")
}

test "catalog prints its header and only the species that suit" with scenarios {
  with_tool(() => {
    header = small.lines()[0]
    stdout = """
      {header}
      Sunskipper,4.0,peaceful,omnivore,long,top,fresh,23.0,28.0,6.5,8.0,6.0,18.0
      Tigerjib,7.0,nippy,omnivore,short,middle,fresh,23.0,27.0,6.0,7.5,4.0,12.0
      Whiskerling,6.0,peaceful,omnivore,short,bottom,fresh,21.0,27.0,6.0,7.5,2.0,15.0

      """
    expect run_command("catalog -c small.csv --temp 23-27 --max-length 15.9")
      == CommandResult { stdout }
    expect run_command("--temp 23-27 catalog -c small.csv --max-length 1 --max-length 15.9")
      == CommandResult { stdout }
    expect run_command("catalog -c small.csv --salinity brackish")
      == CommandResult { stdout: "{header}\n" }
    expect run_command("catalog -c small.csv --without Nemo")
      == refusal("the catalog has no species named \"Nemo\"")
  })
}

test "find lists the communities among the species that suit the tank" with scenarios {
  with_tool(() => {
    stdout = """
      Search complete after 8 steps.
      Species that suit this tank: 5 of 8.

      1. 3 species in fresh water at 23 to 27 °C, pH 6.5 to 7.5, 6 to 15 dGH
         Barkrasper, Sunskipper, Whiskerling

      2. 3 species in fresh water at 23 to 27 °C, pH 6 to 7.5, 4 to 12 dGH
         Barkrasper, Tigerjib, Whiskerling

      3. 3 species in fresh water at 23 to 26 °C, pH 6.5 to 7, 6 to 10 dGH
         Glimmerfin, Sunskipper, Whiskerling

      End of list: 3 communities.

      """
    expect run_command("find -c small.csv --salinity fresh --temp 24-26 --ph 6.8-7 --dgh 8")
      == CommandResult { stdout }
  })
}

test "a favorite is kept when others are left out" with scenarios {
  with_tool(() => {
    stdout = """
      Search complete after 7 steps.
      Species that suit this tank: 5 of 8.

      1. 3 species in fresh water at 22 to 24 °C, pH 6.5 to 7, 8 to 10 dGH
         Glimmerfin, Stoneclinger, Whiskerling

      2. 2 species in fresh water at 23 to 27 °C, pH 6 to 7.5, 4 to 12 dGH
         Tigerjib, Whiskerling

      End of list: 2 communities.

      """
    options = "--max-length 7 --without ' sunskipper' --without SUNSKIPPER"
    expect run_command("find -c small.csv --with Whiskerling {options}") == CommandResult { stdout }
  })
}

test "an empty catalog has no species that suit" with scenarios {
  with_tool(() => {
    write_file("empty.csv", "{small.lines()[0]}\n")
    stdout = """
      Search complete after 0 steps.
      Species that suit this tank: 0 of 0.
      No community was found.

      End of list: 0 communities.

      """
    expect run_command("find -c empty.csv --max-length 10") == CommandResult { stdout }
  })
}

test "a tank that no species suits has no community" with scenarios {
  with_tool(() => {
    stdout = """
      Search complete after 0 steps.
      Species that suit this tank: 0 of 8.
      No community was found.

      End of list: 0 communities.

      """
    expect run_command("find -c small.csv --salinity brackish") == CommandResult { stdout }
  })
}

test "a tank that every species suits only adds a line, even to a long list that's cut short"
    with scenarios {
  command = each("find", "find --max-steps 0", "find --top 1000000 --max-steps 3000")
  with_tool(() => {
    expect run_command("{command} --max-length 2000")
      == with_census(run_command(command), "1,000 of 1,000")
  })
}

test "favorites that don't suit are explained once each, and then those that clash" with scenarios {
  with_tool(() => {
    stdout = """
      No community can have all of these favorites.

      Tigerjib doesn't suit this tank:
      - Tigerjib is left out by --without.

      Stoneclinger doesn't suit this tank:
      - Stoneclinger needs 18 to 24 °C, but the tank has 24 to 26 °C.

      Tigerjib and Stoneclinger clash:
      - Tigerjib (nippy) would bully Stoneclinger (timid).

      """
    favorites = "--with tigerjib --with Whiskerling --with Stoneclinger --with Tigerjib"
    expect run_command("find -c small.csv {favorites} --temp 24-26 --without Tigerjib")
      == CommandResult { exit_code: 1, stdout }
  })
}

test "one favorite that doesn't suit is enough, but an unknown name comes first" with scenarios {
  with_tool(() => {
    stdout = """
      No community can have all of these favorites.

      Gulpmaw doesn't suit this tank:
      - Gulpmaw grows to 45 cm, but the limit is 44.9 cm.

      """
    command = "find -c small.csv --with Gulpmaw --max-length 44.9"
    expect run_command(command) == CommandResult { exit_code: 1, stdout }
    expect run_command("{command} {each("--with", "--without")} Nemo")
      == refusal("the catalog has no species named \"Nemo\"")
  })
}

test "favorites that suit the tank but clash are refused as if there were no tank" with scenarios {
  with_tool(() => {
    command = "find -c small.csv -w Tigerjib -w Sunskipper"
    expect run_command("{command} --max-length 7") == run_command(command)
  })
}

test "every command agrees with a catalog of just the species that suit" (
  seeds: (Int, Int),
  size: Few,
  top: Few,
  max_steps: Few?,
  favorite: Few?,
) with scenarios {
  set_time_limit(120s)
  all = random_catalog(seeds.0, size + 1).all_species()
  var kept = copy all
  options = "-c all.csv {draw_tank(seeds.1, edit kept)}"
  with_tool(() => {
    write_file("all.csv", catalog_of(all).to_csv())
    write_file("kept.csv", catalog_of(kept).to_csv())
    expect run_command("catalog {options}") == run_command("catalog -c kept.csv")
    for one in all {
      verdict = if kept.has(one) { "suits this tank.\n" } else { "doesn't suit this tank:\n- " }
      expect run_command("explain '{one.name}' {options}").stdout
        .starts_with("{one.name} {verdict}")
    }

    wanted = favorite.map(at => all[at % all.size])
    var search = "find --top {top + 1}"
    if max_steps is some(steps) { search.add(" --max-steps {steps}") }
    if wanted is some(one) { search.add(" --with '{one.name}'") }

    result = run_command("{search} {options}")
    if wanted is some(one) and not kept.has(one) {
      block = run_command("explain '{one.name}' {options}").stdout
      stdout = "No community can have all of these favorites.\n\n{block}"
      expect result == CommandResult { exit_code: 1, stdout }
    } else {
      alone = run_command("{search} -c kept.csv")
      expect result == with_census(alone, "{kept.size} of {all.size}")
    }
  })
}
