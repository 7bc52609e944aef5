// The text that `find` prints.
import ./catalog { Position }
import ./names { Names }
import ./species { Measure }
import ./tank { Tank }

const line_width = 80
const indent = "   "

// What stopped a search that had more to look at.
pub table Cutoff | cause: Str       | advice: Str {
  step_limit     | "the step limit" | "Raise --max-steps"
  time_limit     | "the time limit" | "Raise --time-limit"
  interrupt      | "Ctrl-C"         | "Let it run longer"
}

pub data Report {
  cutoff: Cutoff?,
  communities: List<List<Position>>,
  tanks: List<Tank>,
  unlisted_ties: Int,
  steps: Int,
}

pub fn Report.text(self, names: Names) -> Text {
  claim result.starts_with(if @cutoff is none { "Search complete" } else { "Search CUT SHORT" })

  var text = "{@heading()}\n"
  if @tanks.is_empty() { text.add("No community was found.\n") }

  for at, tank in @tanks {
    members = @communities[at]
    text.add("\n{at + 1}. {count_of(members.size, "species", "species")} in {water(tank)}\n")
    add_names(edit text, names, members)
  }

  if @communities.last() is some(last) and @unlisted_ties > 0 {
    more = count_of(@unlisted_ties, "more community", "more communities")
    bound = if @cutoff is none { "" } else { "at least " }
    text.add("\nNot listed: {bound}{more} of {last.size} species. Raise --top to see more.\n")
  }

  // A long list pushes the heading off the screen, so the warning comes last too.
  if @cutoff is some(cutoff) {
    text.add("\nThe search was cut short, so it may have missed larger or equal communities.\n")
    text.add("{cutoff.advice}, or narrow the search with --with.\n")
  }

  text
}

fn Report.heading(self) -> Text {
  steps = count_of(@steps, "step", "steps")
  cutoff = @cutoff else return "Search complete after {steps}."
  "Search CUT SHORT by {cutoff.cause} after {steps}."
}

fn count_of(count: Int, one: Str, many: Str) -> Text {
  "{count.with_commas()} {if count == 1 { one } else { many }}"
}

fn water(tank: Tank) -> Text {
  temperature = Measure.temperature.describe(tank.temperature)
  ph = Measure.ph.describe(tank.ph)
  hardness = Measure.hardness.describe(tank.hardness)
  "{tank.salinity.name} water at {temperature}, {ph}, {hardness}"
}

// Lines break only between names, so that a search of the output finds a whole name.
fn add_names(edit text: Text, names: Names, members: [Position]) {
  var column = 0
  for at, member in members {
    item = if at + 1 < members.size { "{names.get(member)}," } else { "{names.get(member)}" }
    width = item.char_count()
    if at > 0 and column + 1 + width <= line_width {
      text.add(" {item}")
      column += 1 + width
    } else {
      text.add(if at > 0 { "\n{indent}{item}" } else { "{indent}{item}" })
      column = indent.size + width
    }
  }

  text.push('\n')
}
