// What a search lists and says when a limit cuts it short.
import server/scenarios { CommandResult, run_command }
import /src/listing
import /src/samples { Few, random_catalog }
import ./helpers { with_tool, write_species }

test "every step limit that's too low is reported, and one that's just enough isn't"
    with scenarios {
  with_tool(() => {
    complete = run_command("find -c small.csv")
    needed = complete.stdout.words().get(3)?.to_int() else panic("the heading has the steps")
    expect run_command("find -c small.csv --max-steps {needed}") == complete

    for steps in 0..needed {
      result = run_command("find -c small.csv --max-steps {steps}")
      expect result.exit_code == 3
      expect result.stdout.starts_with("Search CUT SHORT by the step limit after {steps} step")
      expect result.stdout.ends_with("Raise --max-steps, or narrow the search with --with.\n")
    }
  })
}

test "a list ends with its count exactly when the search completed" (
  seed: Int,
  size: Few,
  top: Few,
  max_steps: Few?,
) with scenarios {
  with_tool(() => {
    write_species(random_catalog(seed, size).all_species())
    limit = if max_steps is some(steps) { "--max-steps {steps}" } else { "" }
    result = run_command("find -c fish.csv --top {top + 1} {limit}")
    is_complete = result.stdout.starts_with("Search complete")
    expect result.exit_code == if is_complete { 0 } else { 3 }
    expect result.stdout.count("End of list") == Int(is_complete)

    listed = result.stdout.count(" species in ").with_noun("community", "communities")
    expect result.stdout.ends_with("\n\nEnd of list: {listed}.\n") == is_complete
  })
}

test "a long listing that's cut short says so at both ends" with scenarios {
  with_tool(() => {
    result = run_command("find --top 1000000 --max-steps 3000")
    expect result.exit_code == 3
    expect result.stdout.starts_with("Search CUT SHORT by the step limit after 3,000 steps.\n\n1. ")
    expect result.stdout.ends_with("Raise --max-steps, or narrow the search with --with.\n")

    // That's enough for it to be printed by several cores.
    expect result.stdout.count(",") > 3 * listing.batch_members
  })
}

test "a search that has no time or no steps says so, and still lists a community" with scenarios {
  (limit, option, zero) = each(("time", "--time-limit", "0s"), ("step", "--max-steps", "0"))
  with_tool(() => {
    stdout = """
      Search CUT SHORT by the {limit} limit after 0 steps.

      1. 3 species in fresh water at 23 to 27 °C, pH 6.5 to 7.5, 6 to 15 dGH
         Barkrasper, Sunskipper, Whiskerling

      The search was cut short, so it may have missed larger or equal communities.
      Raise {option}, or narrow the search with --with.

      """
    expect run_command("find -c small.csv {option} {zero}")
      == CommandResult { exit_code: 3, stdout }
  })
}

test "a search that's nearly done, but has found nothing, lists a community" with scenarios {
  with_tool(() => {
    stdout = """
      Search CUT SHORT by the step limit after 1,400 steps.

      1. 20 species in fresh water at 22 °C, pH 7.2, 11 dGH
         Amber Barkrasper, Amber Tigerjib, Amber Torrentbarb, Azure Bubblewright,
         Dappled Tigerjib, Dappled Torrentbarb, Ghost Torrentbarb, Gilded Tigerjib,
         Gilded Torrentbarb, Indigo Tigerjib, Ivory Bubblewright, Ivory Tigerjib,
         Marbled Tigerjib, Painted Tigerjib, Saffron Rillminnow, Scarlet Tigerjib,
         Silver Shellsitter, Silver Tigerjib, Twilight Tigerjib, Velvet Torrentbarb

      The search was cut short, so it may have missed larger or equal communities.
      Raise --max-steps, or narrow the search with --with.

      """
    expect run_command("find --max-steps 1400") == CommandResult { exit_code: 3, stdout }
  })
}

test "a search that has no time lists a community around its favorite" with scenarios {
  with_tool(() => {
    stdout = """
      Search CUT SHORT by the time limit after 0 steps.

      1. 4 species in fresh water at 23 to 24 °C, pH 6.5 to 7, 8 to 10 dGH
         Glimmerfin, Stoneclinger, Sunskipper, Whiskerling

      The search was cut short, so it may have missed larger or equal communities.
      Raise --time-limit, or narrow the search with --with.

      """
    expect run_command("find -c small.csv --with Stoneclinger --time-limit 0s")
      == CommandResult { exit_code: 3, stdout }
  })
}

test "that community has the favorites, and only species that suit" with scenarios {
  with_tool(() => {
    stdout = """
      Search CUT SHORT by the step limit after 1 step.
      Species that suit this tank: 6 of 8.

      1. 2 species in fresh water at 23 to 27 °C, pH 6 to 7.5, 4 to 12 dGH
         Tigerjib, Whiskerling

      The search was cut short, so it may have missed larger or equal communities.
      Raise --max-steps, or narrow the search with --with.

      """
    options = "--with Tigerjib --max-steps 1 --temp 24 --without Barkrasper"
    expect run_command("find -c small.csv {options}") == CommandResult { exit_code: 3, stdout }
  })
}
