// These tests run the real main on a simulated machine.
import server/scenarios { CommandResult, run_command, start_command, write_file }

const small: Str = embed "../examples/small.csv"

fn with_tool(scene: fn()) {
  scenarios.run(main, autostart: false, files: [("small.csv", small)], scene)
}

fn refusal(message: Str) -> CommandResult {
  CommandResult { exit_code: 2, stderr: "aquarium: {message}\n" }
}

test "the built-in catalog is printed in a form that can be read back" with scenarios {
  with_tool(() => {
    printed = run_command("catalog").stdout
    expect printed.lines().size == 1001
    write_file("mine.csv", printed)
    expect run_command("catalog -c mine.csv") == CommandResult { stdout: printed }
  })
}

test "a catalog that's missing or faulty is refused" with scenarios {
  with_tool(() => {
    expect run_command("catalog -c x") == refusal("\"x\": no such file or folder")
    write_file("x", small.replace("22,26", "26,22"))
    expect run_command("catalog -c x") == refusal("x: min_temp_c is above max_temp_c, on line 2")
  })
}

test "explain says whether a pair gets along, and why not" with scenarios {
  with_tool(() => {
    expect run_command("explain -c small.csv glimmerfin SUNSKIPPER")
      == CommandResult { stdout: "Glimmerfin and Sunskipper get along.\n" }
    expect run_command("explain -c small.csv Tigerjib Sunskipper") == CommandResult {
      stdout: "Tigerjib and Sunskipper clash:\n- Tigerjib would nip the long fins of Sunskipper.\n",
    }

    expect run_command("explain -c small.csv Tigerjib Nemo")
      == refusal("the catalog has no species named \"Nemo\"")
    expect run_command("explain -c small.csv Tigerjib tigerjib")
      == refusal("name two different species")
  })
}

test "a reader that goes away ends the tool with 141" with scenarios {
  with_tool(() => {
    process = start_command("catalog -c small.csv")
    process.close_output()
    expect process.wait_for_exit(1m) == 141
  })
}
