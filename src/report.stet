// The text that `find` prints.
import ./species { Measure, Species }
import ./tank { Tank }

const line_width = 80
const indent = "   "

pub data Report { tanks: List<Tank>, unlisted_ties: Int, steps: Int }

pub fn Report.text(self, catalog: [Species]) -> Text {
  var text = "Search complete after {count_of(@steps, "step", "steps")}.\n"
  if @tanks.is_empty() { text.add("No community was found.\n") }

  for at, tank in @tanks {
    text.add("\n{at + 1}. {count_of(tank.members.size, "species", "species")} in {water(tank)}\n")
    add_names(edit text, catalog, tank.members)
  }

  if @tanks.last() is some(last) and @unlisted_ties > 0 {
    more = count_of(@unlisted_ties, "more community", "more communities")
    text.add("\nNot listed: {more} of {last.members.size} species. Raise --top to see more.\n")
  }

  text
}

fn count_of(count: Int, one: Str, many: Str) -> Text {
  "{count.with_commas()} {if count == 1 { one } else { many }}"
}

fn water(tank: Tank) -> Text {
  temperature = Measure.temperature.describe(tank.temperature)
  ph = Measure.ph.describe(tank.ph)
  hardness = Measure.hardness.describe(tank.hardness)
  "{tank.salinity.name} water at {temperature}, {ph}, {hardness}"
}

// Lines break only between names, so that a search of the output finds a whole name.
fn add_names(edit text: Text, catalog: [Species], members: [Size]) {
  var column = 0
  for at, member in members {
    item = if at + 1 < members.size { "{catalog[member].name}," } else { "{catalog[member].name}" }
    width = item.char_count()
    if at > 0 and column + 1 + width <= line_width {
      text.add(" {item}")
      column += 1 + width
    } else {
      text.add(if at > 0 { "\n{indent}{item}" } else { "{indent}{item}" })
      column = indent.size + width
    }
  }

  text.push('\n')
}
