// Reading a catalog, and printing one.
import server/scenarios { CommandResult, run_command, start_command, write_file }
import ./helpers { refusal, small, with_tool, write_cells }

// The header, and four of the small catalog's species that all get along.
const friends: List<Str> = [0, 1, 2, 3, 7].map(at => small.lines()[at])

test "the built-in catalog is printed in a form that can be read back" with scenarios {
  with_tool(() => {
    printed = run_command("catalog").stdout
    expect printed.lines().size == 1001
    write_file("mine.csv", printed)
    expect run_command("catalog -c mine.csv") == CommandResult { stdout: printed }
  })
}

test "a spreadsheet's catalog is printed with clean names, in alphabetical order" with scenarios {
  header = small.lines()[0]
  needs = "5,peaceful,herbivore,short,top,fresh,22,26.5,6,7.5,4,12"
  lines = [
    "\u{feff}{header.trim_prefix("name,")},notes,name",
    "{needs},,Weitfisch",
    "{needs},\"shy,\r\nhardy\", Émeraude ",
    "{needs},,Weißfisch",
    "{needs},ok,\"\u{200b} angel,\u{a0}marble\u{a0}\"",
  ]
  printed = "5.0,peaceful,herbivore,short,top,fresh,22.0,26.5,6.0,7.5,4.0,12.0"
  stdout = """
    {header}
    "angel, marble",{printed}
    Weißfisch,{printed}
    Weitfisch,{printed}
    Émeraude,{printed}

    """
  with_tool(() => {
    write_file("fish.csv", "{lines.join("\r\n")}\r\n")
    expect run_command("catalog -c fish.csv") == CommandResult { stdout }
  })
}

test "a catalog that's missing or faulty is refused" with scenarios {
  with_tool(() => {
    expect run_command("catalog -c x") == refusal("\"x\": no such file or folder")
    write_file("x", small.replace("22,26", "26,22"))
    expect run_command("catalog -c x") == refusal("x: min_temp_c is above max_temp_c, on line 2")
  })
}

test "two ditto marks that swallow a row are refused" with scenarios {
  command = each("find", "catalog", "explain Glimmerfin Sunskipper")
  with_tool(() => {
    write_cells(friends, "notes", ["from the club auction", `"`, `"`, "shy"])
    expect run_command("{command} -c fish.csv") == refusal(
      "fish.csv: a stray quote may have swallowed a row: "
        + "a cell with a line break and 13 or more commas begins on line 3"
    )
  })
}

test "a note can have a line break and 12 commas, or more on one line" with scenarios {
  with_tool(() => {
    letters = "a, b, c, d, e, f, g, h, i, j, k, l, m"
    write_cells(friends, "notes", [
      "\"Plants:\n{letters}\"",
      "\"{letters}, n, o, p\"",
      `""""`,
      "shy",
    ])
    stdout = """
      Search complete after 3 steps.

      1. 4 species in fresh water at 23 to 24 °C, pH 6.5 to 7, 8 to 10 dGH
         Glimmerfin, Stoneclinger, Sunskipper, Whiskerling

      End of list: 1 community.

      """
    expect run_command("find -c fish.csv") == CommandResult { stdout }
  })
}

test "the order of a catalog's rows makes no difference" with scenarios {
  with_tool(() => {
    lines = small.lines()
    write_file("reversed.csv", "{lines[0]}\n{lines[1..].reversed().join("\n")}")
    expect run_command("find -c reversed.csv") == run_command("find -c small.csv")
  })
}

test "a reader that goes away ends the tool with 141" with scenarios {
  with_tool(() => {
    process = start_command("catalog -c small.csv")
    process.close_output()
    expect process.wait_for_exit(1m) == 141
  })
}
