import sim
import tasks
import ./archive { Archive, Trail }
import ./listing { Listing }
import ./samples { catalog_of, fish }
import ./species { Range, Species, Tenths }

fn wrapped(names: [Str]) -> Text {
  var paragraph = Paragraph {}
  paragraph.rewrite(Names.of(names), List.filled_by(names.size, at => Position(at)), kept: 0)
  paragraph.text.utf8_lossy()
}

test "names are wrapped at 80 columns, and never split" {
  (a, b, d) = ("a".repeat(38), "b".repeat(36), "d".repeat(90))
  text = wrapped([a, b, "c c", d, "e"])
  expect text == "\n   {a}, {b},\n   c c,\n   {d},\n   e\n"
  expect text.lines()[1].size == line_width
}

test "a column is a character, and the last name needs none for a comma" {
  (a, b, c) = ("é".repeat(16), "b".repeat(33), "c".repeat(24))
  expect wrapped([a, b, c]) == "\n   {a}, {b}, {c}\n"
  expect wrapped([a, b, c, "d"]) == "\n   {a}, {b},\n   {c}, d\n"
}

test "each added quote takes a column" {
  (a, name, quoted) = ("a".repeat(69), `é,"`, `"é,"""`)
  expect wrapped([a, name]) == "\n   {a}, {quoted}\n"
  expect wrapped(["a{a}", name]) == "\n   a{a},\n   {quoted}\n"
}

test "a range is worded as in an explanation" (low: u16, extra: u8) {
  range = Range { low: Tenths.units(low), high: Tenths.units(Int(low) + extra) }
  var text = List<u8>()
  range.add_to(edit text)
  expect text == "{range}".bytes
}

test "a paragraph that keeps its start is the same as a new one" (before: [u8; 9], after: [u8; 9]) {
  names = Names.of(List.filled_by(256, at => "n".repeat(1 + at % 45)).map(name => name[..]))
  kept = each(0..9)
  members = List.filled_by(9, at => Position(if at < kept { before[at] } else { after[at] }))
  var reused = Paragraph {}, fresh = Paragraph {}
  reused.rewrite(names, before.map(at => Position(at)), kept: 0)
  reused.rewrite(names, members, kept)
  fresh.rewrite(names, members, kept: 0)
  expect reused.text == fresh.text
}

test "a list doesn't advise raising a --top that's at its limit" {
  (cutoff, bound) = each((none, ""), (some(Cutoff.time_limit), "at least "))
  (count, advice) = each(
    (999_999, "Raise --top to see more."),
    (1_000_000, "Narrow the search with --with to see others."),
  )
  largest = Largest { archives: [], count, unlisted_ties: 2, tie_size: 3 }
  ending = Report { cutoff, steps: 1, favorites: [], largest }.ending()
  expect ending.lines()[1] == "Not listed: {bound}2 more communities of 3 species. {advice}"
}

const three = catalog_of([
  fish("Any"),
  Species { ..fish("Cool"), max_temp_c: 23 },
  Species { ..fish("Warm"), min_temp_c: 25 },
])

// Returns none if describing the group panics.
fn described(members: [Position], favorites: [Position]) -> Text? {
  var archive = Archive.new(2), trail = Trail.new()
  for member in members { trail.push(member) }
  archive.add(edit trail)
  largest = Largest { archives: [archive], count: 1, unlisted_ties: 0, tie_size: members.size }
  report = Report { cutoff: none, steps: 1, favorites, largest }
  tasks.isolated(() => {
    var listing = Listing.new(report.largest.archives, 1), text = List<u8>()
    while listing.next(report.largest.archives) is some(batch) {
      report.describe(batch, three, is_brief: false, edit text)
    }

    text.utf8_lossy()
  }) catch tasks.StopReport(_) {
    return none
  }
}

test "a group with a clash, with room for more or without a favorite is never printed" {
  sim.allow_panics(3)
  expect described([0, 1], favorites: [1])
    == "\n1. 2 species in fresh water at 22 to 23 °C, pH 6 to 7.5, 4 to 12 dGH\n   Any, Cool\n"
  expect described([0, 1, 2], favorites: []) is none
  expect described([1], favorites: []) is none
  expect described([0, 1], favorites: [2]) is none
}
