// The text that `find` prints.
import ./catalog { Catalog, Position }
import ./listing { Batch }
import ./names { Names }
import ./near_copy { Difference }
import ./ranking { Largest }
import ./tally { max_top }
import ./community_check { SharedWater }

const line_width = 80

// With the space before a name, this indents by three.
const line_break = "\n  "

const cut_short_warning =
  "\nThe search was cut short, so it may have missed larger or equal communities.\n"

const other_advice = ", or narrow the search with --with.\n"

// What stopped a search that had more to look at.
pub table Cutoff | cause: Str       | advice: Str {
  step_limit     | "the step limit" | "Raise --max-steps"
  time_limit     | "the time limit" | "Raise --time-limit"
  interrupt      | "Ctrl-C"         | "Let it run longer"
  signal         | "a signal"       | "Let it run longer"
}

// Its text is the opening, then each batch of communities, and then the ending.
pub data Report { cutoff: Cutoff?, steps: Int, favorites: List<Position>, largest: Largest }

// How many of the whole catalog's species suit the tank, if one was described.
pub data Census { suitable: Int, total: Int }

// A text that begins like this can't be taken for the other kind of run's.
pub spec fn Report.is_announced_by(self, text: [u8]) -> Bool {
  (if @cutoff is none { "Search complete" } else { "Search CUT SHORT" }).bytes.is_prefix_of(text)
}

pub fn Report.opening(self, census: Census? = none) -> Text {
  claim @is_announced_by(result)

  var text = "{@heading()}\n"
  if census is some(counts) {
    share = "{counts.suitable.with_commas()} of {counts.total.with_commas()}"
    text.add("Species that suit this tank: {share}.\n")
  }

  if @largest.count == 0 { text.add("No community was found.\n") }
  text
}

fn Report.heading(self) -> Text {
  steps = count_of(@steps, "step", "steps")
  cutoff = @cutoff else return "Search complete after {steps}."
  "Search CUT SHORT by {cutoff.cause} after {steps}."
}

// The text ends with the warning if the search was cut short, and otherwise with the list's count.
pub spec fn Report.is_closed_by(self, text: [u8]) -> Bool {
  close = if @cutoff is some(cutoff) {
    cut_short_warning.bytes + cutoff.advice.bytes + other_advice.bytes
  } else {
    noun = if @largest.count == 1 { " community.\n" } else { " communities.\n" }
    "\nEnd of list: ".bytes + decimal_with_commas(@largest.count) + noun.bytes
  }

  text.size >= close.size and text[text.size - close.size..] == close
}

pub fn Report.ending(self) -> Text {
  claim @is_closed_by(result)

  var text = ""
  if @largest.unlisted_ties > 0 {
    more = count_of(@largest.unlisted_ties, "more community", "more communities")
    bound = if @cutoff is none { "" } else { "at least " }
    advice = if @largest.count < max_top {
      "Raise --top to see more."
    } else {
      "Narrow the search with --with to see others."
    }

    text.add("\nNot listed: {bound}{more} of {@largest.tie_size} species. {advice}\n")
  }

  if @cutoff is some(cutoff) {
    // A long list pushes the heading off the screen, so the warning comes last too.
    text.add("{cut_short_warning}{cutoff.advice}{other_advice}")
  } else {
    text.add("\nEnd of list: {count_of(@largest.count, "community", "communities")}.\n")
  }

  text
}

// This takes the place of the ending if the run is stopped before all its batches are printed.
pub fn Report.broken_off(self, listed: Int) -> Text {
  total = count_of(@largest.count, "community", "communities")
  "\nThe list was CUT SHORT after {listed.with_commas()} of {total}.\n"
}

fn count_of(count: Int, one: Str, many: Str) -> Text {
  "{count.with_commas()} {if count == 1 { one } else { many }}"
}

// Checks each community of the batch, and adds their text. With `is_brief`, a near copy has a
// sentence in place of its names.
pub simd fn Report.describe(
  self,
  batch: Batch,
  catalog: Catalog,
  is_brief: Bool,
  edit text: List<u8>,
) {
  claim (old text).is_prefix_of(text)

  unpacked = batch.unpack(@largest.archives)
  communities = unpacked.in_order()
  size_phrase = ". {batch.size.with_commas()} species in "
  above_batch = if is_brief { batch.members_above(@largest.archives) } else { [] }
  var paragraph = Paragraph {}, last_in_full: [Position] = []
  text.reserve(communities.size * (batch.size * (catalog.names.mean_size() + 2) + line_width))
  for at, checked in community_check.waters_for(catalog, @favorites, communities) {
    water = checked else panic("the search found a group that isn't a community")
    text.push('\n')
    text.extend_number(batch.rank + at + 1, 10)
    text.extend(size_phrase)
    add_water(edit text, water)

    members = communities[at]
    above = if at == 0 { above_batch[..] } else { communities[at - 1] }
    if is_brief and near_copy.difference(members, above) is some(difference) {
      add_sentence(edit text, catalog.names, batch.rank + at, difference)
      continue
    }

    kept = members.common_prefix(last_in_full).size
    paragraph.rewrite(catalog.names, members, min(kept, batch.size - 1))
    text.extend(paragraph.text)
    last_in_full = members
  }
}

fn add_sentence(edit text: List<u8>, names: Names, number_above: Int, difference: Difference) {
  added = difference.added.map(at => names.in_sentence(at)).join(" and ")
  dropped = difference.dropped.map(at => names.in_sentence(at)).join(" and ")
  text.extend("{line_break} Like {number_above}, with {added} in place of {dropped}.\n")
}

inline fn add_water(edit text: List<u8>, water: SharedWater) {
  text.extend(water.salinity.name)
  text.extend(" water at ")
  water.temperature.add_to(edit text)
  text.extend(" °C, pH ")
  water.ph.add_to(edit text)
  text.extend(", ")
  water.hardness.add_to(edit text)
  text.extend(" dGH")
}

// The names of one community after another, wrapped into lines. Each tends to begin as the last
// did, so that part of the text is kept.
type Paragraph {
  text: List<u8> = [],
  // Where the text stood before each member's name.
  marks: List<Mark> = [],
}

type Mark { size: Size, column: Size }

// `kept` of the members, but never all, are the same as the last community's.
//
// Lines break only between names, so that a search of the output finds a whole name. A processor
// can't guess where, so this writes a break before each name, and keeps it only if it's needed.
inline fn Paragraph.rewrite(edit self, names: Names, members: [Position], kept: Size) {
  start = @marks.get(kept) else Mark { size: 0, column: line_width }
  @marks.grow_to(members.size, start)
  @text.truncate(start.size)
  var column = start.column
  for at in kept..members.size {
    @marks[at] = Mark { size: @text.size, column }
    width = names.width(members[at]) + Int(at + 1 < members.size)
    is_break = column + 1 + width > line_width
    column = 1 + width + if is_break { line_break.size - 1 } else { column }

    size = @text.size
    @text.extend(line_break)
    @text.truncate(size + if is_break { line_break.size } else { 0 })
    names.add_item_to(edit @text, members[at])
  }

  @text[@text.size - 1] = '\n'
}
