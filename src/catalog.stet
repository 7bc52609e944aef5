// A catalog of species, and its CSV form.
import csv
import ./names { Names }
import ./naming
import ./niche { Niche, Niches }
import ./simple_csv
import ./species { Profile, Species }
import ./stray_quotes

// The species are in alphabetical order, and everything else refers to one by its position here.
// That makes every result independent of the order of the file's rows.
//
// No list here has a pointer for each species, so the built-in catalog needs no work at startup.
pub type Catalog { pub readonly names: Names, profiles: List<Profile>, pub readonly niches: Niches }
  claim @niches.each.size == @profiles.size
  claim every at, profile in @profiles { @niches.each[at] == Niche.of(profile) }

pub type Position = u32

pub data RepeatedName { name: Text }

pub RepeatedName is Shown {
  fn text(self) -> Text { "more than one species is named \"{@name}\"" }
}

pub fn Catalog.of(species: [Species]) -> Catalog {
  Catalog.of_rows(species.map(one => one.name[..]), species.map(one => one.profile()))
}

fn Catalog.of_rows(take written: List<Str>, unsorted: [Profile]) -> Catalog {
  require written.size == unsorted.size

  naming.with_cleaned(written, names => {
    order = alphabetical_order(names)
    profiles = order.map(row => unsorted[row])
    Catalog { names: Names.of(order.map(row => names[row])), profiles, niches: Niches.of(profiles) }
  })
}

// It fails with the first name that repeats an earlier one.
fn alphabetical_order(names: [Str]) -> List<Position> {
  var text = "", starts: List<Size> = [0]
  text.reserve(names.sum(name => name.size))
  starts.reserve_exact(names.size)
  for name in names {
    naming.add_key(edit text, name)
    starts.push(text.size)
  }

  keys = List.filled_by(names.size, row => text.bytes[starts[row]..starts[row + 1]])
  order = List.filled_by(names.size, row => Position(row)).sorted_by(row => keys[row])
  var first_repeat = names.size
  for at in 1..order.size {
    if keys[order[at - 1]] == keys[order[at]] { first_repeat = min(first_repeat, order[at]) }
  }

  if names.get(first_repeat) is some(name) { fail RepeatedName { name } }
  order
}

// Returns a catalog of just these species. Their positions ascend, so it's still alphabetical.
pub fn Catalog.only(self, kept: [Position]) -> Catalog {
  claim result.is_part_of(self, kept)

  profiles = kept.map(at => @profiles[at])
  Catalog { names: Names.of(kept.map(at => @names.get(at))), profiles, niches: Niches.of(profiles) }
}

pub spec fn Catalog.is_part_of(self, whole: Catalog, kept: [Position]) -> Bool {
  @size() == kept.size and every at in 0..kept.size {
    kept[at] < whole.size() and @fish(at) == whole.fish(kept[at])
  }
}

pub fn Catalog.size(self) -> Size { @profiles.size }

pub fn Catalog.species(self, at: Size) -> Species {
  claim at < @size() and result == Species { ..@fish(at), name: result.name }

  @profiles[at].named(@names.get(at))
}

// The same species, for claims. It leaves out the name, which no rule reads.
pub spec fn Catalog.fish(self, at: Int) -> Species {
  opaque

  require 0 <= at < @size()
  claim @niches.each[at] == Niche.of(result.profile())

  @profiles[at].named("Fish")
}

pub fn Catalog.all_species(self) -> List<Species> { List.filled_by(@size(), at => @species(at)) }

pub fn Catalog.from_csv(text: Str) -> Catalog {
  rows = simple_csv.read(text) else return Catalog.from_any_csv(text)
  Catalog.of_rows(take rows.names, rows.profiles)
}

fn Catalog.from_any_csv(text: Str) -> Catalog {
  stray_quotes.check(text)

  // Columns that aren't known are ignored, so it doesn't matter if those share a heading.
  rules = csv.HeaderRules { duplicate_names: if repeats_a_column(text) { :reject } else { :first } }
  options = csv.Options { header_rules: rules, max_row_bytes: text.size }
  Catalog.of(csv.decode_with<Species>(text, options))
}

// Says whether the header has one of a species' columns more than once.
fn repeats_a_column(text: Str) -> Bool {
  var header = csv.reader(text, ',')
  header.next()
    and csv.column_names<Species>().any(name => header.row.count(cell => cell == name) > 1)
}

pub fn Catalog.to_csv(self) -> Text {
  var writer = csv.Writer.for_programs(',', line_ending: :lf)
  writer.write_header<Species>()
  for one in @all_species() {
    writer.write_record(one) catch _ { panic("every field of a species fits in a cell") }
  }

  writer.take_text()
}

// Returns the position of the species with this name, however it's written.
pub fn Catalog.find(self, written: Str) -> Position? {
  key = naming.key(naming.cleaned(written))
  var low = 0, high = @size()
  while low < high {
    middle = (low + high) / 2
    middle_key = naming.key(@names.get(middle))
    if middle_key == key { return Position(middle) }
    if middle_key < key { low = middle + 1 } else { high = middle }
  }

  none
}
