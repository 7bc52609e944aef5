// The help, and the command lines that are refused.
import server/scenarios { run_command }
import /src/species { Species }
import ./helpers { completed_listing, refusal, with_tool }

fn options_in_help(command: Str) -> List<Text> {
  help = run_command("{command} --help").stdout
  rows = help.lines().filter(line => line.starts_with("  -"))
  rows
    .flat_map(line => line.trim().cut_text("  ").0.words().map(word => "{word.trim_suffix(",")}"))
    .filter(word => word.starts_with("-"))
}

test "every command's help gives the tank options, and the main help's example works"
    with scenarios {
  with_tool(() => {
    help = run_command("{each("", "find", "explain", "catalog")} --help").stdout
    for option in ["salinity", "temp", "ph", "dgh", "max-length", "without"] {
      expect help.contains("\n  --{option} ")
    }

    example = "find --temp 24-26 --ph 6.8-7.2 --dgh 8-10"
    expect run_command("--help").stdout.contains("aquarium {example}\n")
    expect completed_listing(example)
      .starts_with("Species that suit this tank: 48 of 1,000.\n\n1. 18 species in ")
  })
}

test "a --top of a million is allowed, and the help gives that limit" with scenarios {
  with_tool(() => {
    expect completed_listing("find -c small.csv --top 1000000").ends_with("5 communities.")
    expect run_command("find -c small.csv --top 1000001")
      == refusal("--top: must be at most 1,000,000 (see --help)")
    expect run_command("find --help").stdout.contains("1,000,000")
  })
}

test "any --top over a million is refused, however many digits it has" (excess: u32)
    with scenarios {
  with_tool(() => {
    for zeros in [0, 3, 13, 50] {
      top = "{1_000_001 + Int(excess)}{"0".repeat(zeros)}"
      result = run_command("find -c small.csv --top {top}")
      expect result.exit_code == 2 and result.stdout == ""
      expect result.stderr.contains("must be at most 1,000,000")
    }
  })
}

test "a --top that's too long to be a number is told both of its limits" with scenarios {
  top = each("--top ", "-n ", "--top=-") + "9".repeat(20)
  with_tool(() => {
    expect run_command("find -c small.csv {top}")
      == refusal("--top: must be at most 1,000,000, and at least 1 (see --help)")
  })
}

test "other bad numbers aren't taken for a --top that's too long" with scenarios {
  with_tool(() => {
    expect run_command("find --top 0") == refusal("--top: must be at least 1 (see --help)")
    expect run_command("find --top many") == refusal("--top has to be an integer (see --help)")
    expect run_command("find --max-steps {"9".repeat(20)}")
      == refusal("--max-steps is out of range (see --help)")
  })
}

test "every command refuses a backward range" with scenarios {
  command = each("find", "explain Tigerjib Gulpmaw", "catalog")
  with_tool(() => {
    result = run_command("{command} -c small.csv --temp 26-24")
    expect result.exit_code == 2 and result.stdout == "" and result.stderr.contains("--temp")
  })
}

test "--with before the command is told where it goes, and not to become --without" with scenarios {
  with_tool(() => {
    expect run_command("--with Tigerjib find -c small.csv")
      == refusal(`--with is an option of find, and goes after "find" (see --help)`)
  })
}

test "each option that only find's help gives is told where it goes, wherever else it's put"
    with scenarios {
  place = each("_", "_ find", "--temp 25 _ find", "_ catalog", "catalog _", "explain A _ B")
  with_tool(() => {
    common = options_in_help("")
    own = options_in_help("find").filter(option => not common.has(option))
    expect own.has("--with") and own.has("-w")
    for option in own {
      for value in ["", " 5", if option.starts_with("--") { "=5" } else { "5" }] {
        expect run_command(place.replace("_", "{option}{value}"))
          == refusal("{option} is an option of find, and goes after \"find\" (see --help)")
      }
    }
  })
}

test "only find takes --brief, and its help says so" with scenarios {
  with_tool(() => {
    expect run_command("find --help").stdout.contains("\n  --brief ")
    expect run_command("{each("catalog", "explain Tigerjib Gulpmaw")} -c small.csv --brief")
      == refusal(`--brief is an option of find, and goes after "find" (see --help)`)
  })
}

test "an option that no command has is still unknown" with scenarios {
  with_tool(() => {
    expect run_command("--=x find") == refusal("unknown option -- (see --help)")
    expect run_command("-x find") == refusal("unknown option -x (see --help)")
    expect run_command("catalog --favorites A")
      == refusal("unknown option --favorites (see --help)")
    expect run_command("find --wit A")
      == refusal("unknown option --wit. Did you mean --with? (see --help)")
  })
}

test "explain refuses one name with no tank option, before it reads the catalog" with scenarios {
  with_tool(() => {
    expect run_command("explain -c {each("small.csv", "missing.csv")} Tigerjib") == refusal(
      "too few arguments for SPECIES OTHER: expected 2, unless there's a tank option (see --help)"
    )
  })
}
