// A catalog of species, and its CSV form.
import csv
import unicode
import ./niche { Niches }
import ./species { Species }

// The species are in alphabetical order, and everything else refers to one by its position here.
// That makes every result independent of the order of the file's rows.
pub type Catalog { pub readonly species: List<Species>, pub readonly niches: Niches }
  tested claim @niches == Niches.of(@species)

pub type Position = u32

pub data RepeatedName { name: Text }

pub RepeatedName is Shown {
  fn text(self) -> Text { "more than one species is named \"{@name}\"" }
}

pub fn Catalog.of(take species: List<Species>) -> Catalog {
  var keys = Set<Text>()
  for one in species {
    if not keys.add(unicode.name_key(one.name)) { fail RepeatedName { name: one.name } }
  }

  species.sort_by(one => unicode.name_key(one.name))
  Catalog { species, niches: Niches.of(species) }
}

pub fn Catalog.from_csv(text: Str) -> Catalog {
  var species = csv.decode<Species>(text, ',')

  // allow(slow-guard): it reads each name just once more
  for edit one in species { one.name = unicode.trim(one.name) }
  Catalog.of(species)
}

pub fn Catalog.to_csv(self) -> Text {
  var writer = csv.Writer.for_programs(',', line_ending: :lf)
  writer.write_header<Species>()
  for one in @species {
    writer.write_record(one) catch _ { panic("every field of a species fits in a cell") }
  }

  writer.take_text()
}

// Returns the position of the species with this name, in any mix of cases.
pub fn Catalog.find(self, name: Str) -> Position? {
  key = unicode.name_key(name)
  at = @species.partition_point(one => unicode.name_key(one.name) < key)
  if unicode.name_key((try @species.get(at)).name) == key { Position(at) } else { none }
}
