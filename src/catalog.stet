// A catalog of species, and its CSV form.
import csv
import unicode
import ./names { Names }
import ./niche { Niches }
import ./species { Profile, Species }

// The species are in alphabetical order, and everything else refers to one by its position here.
// That makes every result independent of the order of the file's rows.
//
// No list here has a pointer for each species, so the built-in catalog needs no work at startup.
pub type Catalog { pub readonly names: Names, profiles: List<Profile>, pub readonly niches: Niches }
  tested claim @niches == Niches.of(@profiles)

pub type Position = u32

pub data RepeatedName { name: Text }

pub RepeatedName is Shown {
  fn text(self) -> Text { "more than one species is named \"{@name}\"" }
}

pub fn Catalog.of(take species: List<Species>) -> Catalog {
  var keys = Set<Text>()
  for one in species {
    if not keys.add(unicode.name_key(one.name)) { fail RepeatedName { name: one.name } }
  }

  species.sort_by(one => unicode.name_key(one.name))
  profiles = species.map(one => one.profile())
  Catalog {
    names: Names.of(species.map(one => one.name[..])),
    profiles,
    niches: Niches.of(profiles),
  }
}

pub fn Catalog.size(self) -> Size { @profiles.size }

pub fn Catalog.species(self, at: Size) -> Species { @profiles[at].named(@names.get(at)) }

pub fn Catalog.all_species(self) -> List<Species> { List.filled_by(@size(), at => @species(at)) }

pub fn Catalog.from_csv(text: Str) -> Catalog {
  var species = csv.decode<Species>(text, ',')

  // allow(slow-guard): it reads each name just once more
  for edit one in species { one.name = unicode.trim(one.name) }
  Catalog.of(species)
}

pub fn Catalog.to_csv(self) -> Text {
  var writer = csv.Writer.for_programs(',', line_ending: :lf)
  writer.write_header<Species>()
  for one in @all_species() {
    writer.write_record(one) catch _ { panic("every field of a species fits in a cell") }
  }

  writer.take_text()
}

// Returns the position of the species with this name, in any mix of cases.
pub fn Catalog.find(self, name: Str) -> Position? {
  key = unicode.name_key(name)
  var low = 0, high = @size()
  while low < high {
    middle = (low + high) / 2
    middle_key = unicode.name_key(@names.get(middle))
    if middle_key == key { return Position(middle) }
    if middle_key < key { low = middle + 1 } else { high = middle }
  }

  none
}
