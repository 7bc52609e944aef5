// What `explain` says about one species or a pair.
import server/scenarios { CommandResult, run_command }
import ./helpers { refusal, with_tool }

test "explain says whether a pair gets along, and why not" with scenarios {
  with_tool(() => {
    expect run_command("explain -c small.csv glimmerfin SUNSKIPPER")
      == CommandResult { stdout: "Glimmerfin and Sunskipper get along.\n" }
    expect run_command("explain -c small.csv Tigerjib Sunskipper") == CommandResult {
      stdout: "Tigerjib and Sunskipper clash:\n- Tigerjib would nip the long fins of Sunskipper.\n",
    }

    expect run_command("explain -c small.csv Tigerjib Nemo")
      == refusal("the catalog has no species named \"Nemo\"")
    expect run_command("explain -c small.csv Tigerjib tigerjib")
      == refusal("name two different species")
  })
}

test "explain gives a pair's reasons about water before those about harm" with scenarios {
  with_tool(() => {
    stdout = """
      Glimmerfin and Gulpmaw clash:
      - Glimmerfin needs 22 to 26 °C, but Gulpmaw needs 27 to 30 °C.
      - Gulpmaw (predator, 45 cm) would eat Glimmerfin (3 cm).
      - Gulpmaw (aggressive) would bully Glimmerfin (timid).

      """
    expect run_command("explain -c small.csv glimmerfin Gulpmaw") == CommandResult { stdout }
  })
}

test "explain says that one species suits the tank, or gives every reason why not" with scenarios {
  with_tool(() => {
    expect run_command("explain -c small.csv coralsprite --salinity marine")
      == CommandResult { stdout: "Coralsprite suits this tank.\n" }

    stdout = """
      Coralsprite doesn't suit this tank:
      - Coralsprite needs marine water, but the tank has fresh water.
      - Coralsprite needs 24 to 27 °C, but the tank has 22 to 25 °C.
      - Coralsprite needs pH 8.1 to 8.4, but the tank has pH 7.
      - Coralsprite needs 25 to 35 dGH, but the tank has 8 to 10 dGH.
      - Coralsprite grows to 6 cm, but the limit is 5.5 cm.
      - Coralsprite is left out by --without.

      """
    options =
      "--salinity fresh --temp 22-25 --ph 7 --dgh 8-10 --max-length 5.5 --without Coralsprite"
    expect run_command("explain -c small.csv coralsprite {options}") == CommandResult { stdout }
  })
}

test "explain says which of a pair don't suit, in the order named, and then judges the pair"
    with scenarios {
  with_tool(() => {
    one = """
      Glimmerfin doesn't suit this tank:
      - Glimmerfin needs pH 5.5 to 7, but the tank has pH 6.5 to 7.1.

      Sunskipper and Glimmerfin get along.

      """
    expect run_command("explain -c small.csv Sunskipper Glimmerfin --ph 6.5-7.1")
      == CommandResult { stdout: one }

    both = """
      Tigerjib doesn't suit this tank:
      - Tigerjib grows to 7 cm, but the limit is 3 cm.

      Sunskipper doesn't suit this tank:
      - Sunskipper grows to 4 cm, but the limit is 3 cm.

      Tigerjib and Sunskipper clash:
      - Tigerjib would nip the long fins of Sunskipper.

      """
    pair = "explain -c small.csv Tigerjib Sunskipper"
    expect run_command("{pair} --max-length 3") == CommandResult { stdout: both }
    expect run_command("{pair} --max-length 7") == run_command(pair)
  })
}

test "explain refuses an unknown name before anything else" with scenarios {
  arguments = each(
    "Nemo --without Dory",
    "Tigerjib Nemo --without Tigerjib",
    "Tigerjib --max-length 1 --without Nemo",
    "Tigerjib Tigerjib --without Nemo",
  )
  with_tool(() => {
    expect run_command("explain -c small.csv {arguments}")
      == refusal("the catalog has no species named \"Nemo\"")
  })
}
