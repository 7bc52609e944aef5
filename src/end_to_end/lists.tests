// What a search that completes lists, with and without favorites.
import server/scenarios { CommandResult, run_command, write_file }
import ./helpers { completed_listing, refusal, small, with_tool }

test "find lists the communities from the largest down" with scenarios {
  with_tool(() => {
    expect completed_listing("find -c small.csv") == """
      1. 4 species in fresh water at 23 to 24 °C, pH 6.5 to 7, 8 to 10 dGH
         Glimmerfin, Stoneclinger, Sunskipper, Whiskerling

      2. 3 species in fresh water at 23 to 27 °C, pH 6.5 to 7.5, 6 to 15 dGH
         Barkrasper, Sunskipper, Whiskerling

      3. 3 species in fresh water at 23 to 27 °C, pH 6 to 7.5, 4 to 12 dGH
         Barkrasper, Tigerjib, Whiskerling

      4. 1 species in marine water at 24 to 27 °C, pH 8.1 to 8.4, 25 to 35 dGH
         Coralsprite

      5. 1 species in fresh water at 27 to 30 °C, pH 6 to 7.5, 4 to 15 dGH
         Gulpmaw

      End of list: 5 communities.
      """
  })
}

test "find says when --top leaves out a tie" with scenarios {
  with_tool(() => {
    stdout = """
      Search complete after 11 steps.

      1. 4 species in fresh water at 23 to 24 °C, pH 6.5 to 7, 8 to 10 dGH
         Glimmerfin, Stoneclinger, Sunskipper, Whiskerling

      2. 3 species in fresh water at 23 to 27 °C, pH 6.5 to 7.5, 6 to 15 dGH
         Barkrasper, Sunskipper, Whiskerling

      Not listed: 1 more community of 3 species. Raise --top to see more.

      End of list: 2 communities.

      """
    expect run_command("find -c small.csv --top 2") == CommandResult { stdout }
    expect completed_listing("find -c small.csv --top 3")
      .ends_with("Tigerjib, Whiskerling\n\nEnd of list: 3 communities.")
    expect run_command("find --top 0").exit_code == 2
  })
}

test "an empty catalog has no community" with scenarios {
  with_tool(() => {
    write_file("empty.csv", small.lines()[0])
    stdout = """
      Search complete after 0 steps.
      No community was found.

      End of list: 0 communities.

      """
    expect run_command("find -c empty.csv") == CommandResult { stdout }
  })
}

test "every community has the favorites" with scenarios {
  with_tool(() => {
    expect completed_listing("find -c small.csv -w tigerjib -w Whiskerling -w TIGERJIB") == """
      1. 3 species in fresh water at 23 to 27 °C, pH 6 to 7.5, 4 to 12 dGH
         Barkrasper, Tigerjib, Whiskerling

      End of list: 1 community.
      """
    expect completed_listing("find -c small.csv --with Gulpmaw") == """
      1. 1 species in fresh water at 27 to 30 °C, pH 6 to 7.5, 4 to 15 dGH
         Gulpmaw

      End of list: 1 community.
      """
    expect run_command("find -c small.csv --with Nemo")
      == refusal("the catalog has no species named \"Nemo\"")
  })
}

test "favorites that clash are explained" with scenarios {
  with_tool(() => {
    stdout = """
      No community can have all of these favorites.

      Sunskipper and Tigerjib clash:
      - Tigerjib would nip the long fins of Sunskipper.

      Tigerjib and Glimmerfin clash:
      - Tigerjib (nippy) would bully Glimmerfin (timid).

      """
    expect run_command("find -c small.csv -w Sunskipper -w Tigerjib -w Glimmerfin")
      == CommandResult { exit_code: 1, stdout }
  })
}

test "a pair of favorites that clash is explained once, even if one is named twice" with scenarios {
  with_tool(() => {
    stdout = """
      No community can have all of these favorites.

      Barkrasper and Gulpmaw clash:
      - Gulpmaw (predator, 45 cm) would eat Barkrasper (16 cm).
      - Both would fight for the bottom of the tank.

      """
    expect run_command("find -c small.csv -w Barkrasper -w Gulpmaw -w barkrasper")
      == CommandResult { exit_code: 1, stdout }
  })
}
