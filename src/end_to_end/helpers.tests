// What the tests in this folder share. They run the real main on a simulated machine.
import server/scenarios { CommandResult, run_command, write_file }
import /src/main
import /src/samples { catalog_of }
import /src/species { Species }

pub const small: Str = embed "../../examples/small.csv"

pub fn with_tool(scene: fn()) {
  scenarios.run(main.main, autostart: false, files: [("small.csv", small)], scene)
}

pub fn refusal(message: Str) -> CommandResult {
  CommandResult { exit_code: 2, stderr: "aquarium: {message}\n" }
}

pub fn write_species(species: [Species]) { write_file("fish.csv", catalog_of(species).to_csv()) }

// This is for cells that the program itself would never write. They go in the first rows of the
// column, exactly as they're given. A column that the lines lack is added last.
pub fn write_cells(lines: [Str], column: Str, cells: [Text]) {
  var rows = lines.map(line => line.split(',').map(cell => "{cell}"))
  place = rows[0].find_where(heading => heading == column) else rows[0].size
  for edit row in rows { row.grow_to(place + 1, "") }

  rows[0][place] = column
  for at, cell in cells { rows[at + 1][place] = cell }
  write_file("fish.csv", rows.map(row => "{row.join(",")}\n").join(""))
}

// The number of steps depends on how the search is tuned, so most tests leave out the first line.
pub fn completed_listing(arguments: Str) -> Text {
  result = run_command(arguments)
  expect result.exit_code == 0 and result.stderr == ""
  (heading, listing) = result.stdout.cut('\n')
  expect heading.starts_with("Search complete after ")
  (listing else "").trim()
}

pub fn lines_of_names(arguments: Str) -> List<Text> {
  completed_listing(arguments).lines().filter_map(line => "{try line.strip_prefix("   ")}")
}

// Reads a line of names as a user would, with no catalog to go by.
pub fn read_names(line: Str) -> List<Text> {
  var names = List<Text>(), item = ""
  for part in line.trim_suffix(",").split(',') {
    item.add(if item.is_empty() { part.trim_prefix(" ") } else { part })
    if not item.starts_with(`"`) {
      names.push(item)
    } else if item.count(`"`) % 2 == 0 {
      expect item.ends_with(`"`)
      names.push(item[1..item.size - 1].replace(`""`, `"`))
    } else {
      item.add(",")  // The quotes are still open.
      continue
    }

    item.clear()
  }

  names
}
