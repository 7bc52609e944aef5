// The text that `find` prints.
import ./catalog { Catalog, Position }
import ./listing { Batch }
import ./names { Names }
import ./ranking { Largest }
import ./tank { Tank }

const line_width = 80
const indent = "   "
const line_break = "\n" + indent

// What stopped a search that had more to look at.
pub table Cutoff | cause: Str       | advice: Str {
  step_limit     | "the step limit" | "Raise --max-steps"
  time_limit     | "the time limit" | "Raise --time-limit"
  interrupt      | "Ctrl-C"         | "Let it run longer"
}

// Its text is the opening, then each batch of communities, and then the ending.
pub data Report { cutoff: Cutoff?, steps: Int, favorites: List<Position>, largest: Largest }

pub fn Report.opening(self) -> Text {
  claim result.starts_with(if @cutoff is none { "Search complete" } else { "Search CUT SHORT" })

  var text = "{@heading()}\n"
  if @largest.count == 0 { text.add("No community was found.\n") }
  text
}

fn Report.heading(self) -> Text {
  steps = count_of(@steps, "step", "steps")
  cutoff = @cutoff else return "Search complete after {steps}."
  "Search CUT SHORT by {cutoff.cause} after {steps}."
}

pub fn Report.ending(self) -> Text {
  var text = ""
  if @largest.unlisted_ties > 0 {
    more = count_of(@largest.unlisted_ties, "more community", "more communities")
    bound = if @cutoff is none { "" } else { "at least " }
    text.add(
      "\nNot listed: {bound}{more} of {@largest.tie_size} species. Raise --top to see more.\n"
    )
  }

  // A long list pushes the heading off the screen, so the warning comes last too.
  if @cutoff is some(cutoff) {
    text.add("\nThe search was cut short, so it may have missed larger or equal communities.\n")
    text.add("{cutoff.advice}, or narrow the search with --with.\n")
  }

  text
}

fn count_of(count: Int, one: Str, many: Str) -> Text {
  "{count.with_commas()} {if count == 1 { one } else { many }}"
}

// Checks each community of the batch, and returns their text.
pub simd fn Report.describe(self, batch: Batch, catalog: Catalog) -> List<u8> {
  unpacked = batch.unpack(@largest.archives)
  communities = unpacked.in_order()
  size_phrase = ". {batch.size.with_commas()} species in "
  var text = List<u8>()
  text.reserve(communities.size * (batch.size * (catalog.names.mean_size() + 5) + line_width))
  for at, checked in tank.tanks_for(catalog, @favorites, communities) {
    water = checked else panic("the search found a group that isn't a community")
    text.push('\n')
    text.extend_number(batch.rank + at + 1, 10)
    text.extend(size_phrase)
    add_water(edit text, water)
    add_names(edit text, catalog.names, communities[at])
  }

  text
}

inline fn add_water(edit text: List<u8>, water: Tank) {
  text.extend(water.salinity.name)
  text.extend(" water at ")
  water.temperature.add_to(edit text)
  text.extend(" °C, pH ")
  water.ph.add_to(edit text)
  text.extend(", ")
  water.hardness.add_to(edit text)
  text.extend(" dGH")
}

// Lines break only between names, so that a search of the output finds a whole name. A processor
// can't guess where, so this writes a break before each name, and keeps it only if it's needed.
inline fn add_names(edit text: List<u8>, names: Names, members: [Position]) {
  var column = line_width
  for at, member in members {
    width = names.width(member) + Int(at + 1 < members.size)
    fits = column + 1 + width <= line_width
    column = width + if fits { column + 1 } else { indent.size }

    start = text.size
    text.extend(line_break)
    text[start] = if fits { ' ' } else { '\n' }
    text.truncate(start + if fits { 1 } else { line_break.size })
    names.add_to(edit text, member)
    text.push(',')
  }

  text[text.size - 1] = '\n'
}
