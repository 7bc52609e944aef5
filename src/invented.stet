// The catalog that comes with the program: 25 invented families of 40 species each. A species
// varies at random around what's typical of its family.
import random { Rng }
import ./catalog { Catalog }
import ./species { Diet, Fins, Range, Salinity, Species, Temperament, Tenths, Zone }

// A fixed seed gives everyone the same catalog.
const seed = 2027

table Family   | cm: Int | temperament: Temperament | diet: Diet | zone: Zone | water: Habitat {
  glimmerfin   | 3       | :timid                   | :omnivore  | :middle    | :blackwater
  wispling     | 2       | :timid                   | :herbivore | :top       | :blackwater
  inkdart      | 5       | :nippy                   | :omnivore  | :middle    | :blackwater
  leaflurker   | 9       | :peaceful                | :predator  | :middle    | :blackwater
  moondisc     | 15      | :timid                   | :omnivore  | :middle    | :blackwater
  rootkeeper   | 7       | :territorial             | :omnivore  | :bottom    | :blackwater
  sunskipper   | 4       | :peaceful                | :omnivore  | :top       | :river
  whiskerling  | 6       | :peaceful                | :omnivore  | :bottom    | :river
  tigerjib     | 7       | :nippy                   | :omnivore  | :middle    | :river
  barkrasper   | 16      | :territorial             | :herbivore | :bottom    | :river
  bubblewright | 8       | :territorial             | :predator  | :top       | :river
  gulpmaw      | 45      | :aggressive              | :predator  | :bottom    | :river
  rillminnow   | 4       | :peaceful                | :omnivore  | :top       | :hillstream
  stoneclinger | 7       | :timid                   | :herbivore | :bottom    | :hillstream
  torrentbarb  | 12      | :nippy                   | :omnivore  | :middle    | :hillstream
  frostpike    | 28      | :aggressive              | :predator  | :top       | :hillstream
  shellsitter  | 5       | :territorial             | :omnivore  | :bottom    | :lake
  cragling     | 11      | :aggressive              | :herbivore | :bottom    | :lake
  prismback    | 9       | :peaceful                | :omnivore  | :middle    | :lake
  mudhopper    | 10      | :territorial             | :predator  | :bottom    | :estuary
  tidemolly    | 8       | :peaceful                | :herbivore | :top       | :estuary
  thornpuff    | 9       | :nippy                   | :predator  | :middle    | :estuary
  coralsprite  | 6       | :peaceful                | :omnivore  | :middle    | :reef
  sailtang     | 20      | :territorial             | :herbivore | :middle    | :reef
  emberlion    | 25      | :peaceful                | :predator  | :bottom    | :reef
}

table Habitat | salinity: Salinity | temp_c: Tenths | ph: Tenths | dgh: Tenths {
  blackwater  | :fresh             | 27             | 6.0        | 8
  river       | :fresh             | 25             | 6.9        | 10
  hillstream  | :fresh             | 20             | 7.2        | 11
  lake        | :fresh             | 25             | 8.1        | 18
  estuary     | :brackish          | 26             | 7.8        | 20
  reef        | :marine            | 25             | 8.2        | 30
}

const varieties = "Amber Ashen Azure Banded Blushing Bronze Cobalt Copper Crimson Crowned Dappled "
  + "Dusky Emerald Freckled Ghost Gilded Harlequin Indigo Ivory Jade Lemon Marbled Masked Midnight "
  + "Misty Neon Opal Painted Pearl Royal Ruby Rusty Saffron Scarlet Silver Smoky Starry Twilight "
  + "Velvet Violet"

// It's invented as the program is built, so a run doesn't wait for it.
pub const built_in = invent_catalog()

fn invent_catalog() -> Catalog {
  var rng = random.new(seed), species = List<Species>()
  for family in Family.all {
    for variety in varieties.words() { species.push(invent(edit rng, variety, family)) }
  }

  Catalog.of(species) catch _ { panic("no variety or family is listed twice") }
}

fn invent(edit rng: Rng, variety: Str, family: Family) -> Species {
  temperature = range_near(edit rng, family.water.temp_c, drift: 3, reach: 3.5, step: 0.5)
  ph = range_near(edit rng, family.water.ph, drift: 0.7, reach: 0.9, step: 0.1)
  hardness = range_near(edit rng, family.water.dgh, drift: 2, reach: 6, step: 1)
  Species {
    // allow(slow-guard): the names are short
    name: "{variety} {family.name[..1].upper_ascii()}{family.name[1..]}",
    length_cm: Tenths.units(rng.between(family.cm * 6, family.cm * 16)),
    temperament: if rng.chance(0.2) { any_temperament(edit rng) } else { family.temperament },
    diet: family.diet,
    fins: if rng.chance(0.25) { Fins.long } else { Fins.short },
    zone: family.zone,
    salinity: family.water.salinity,
    min_temp_c: temperature.low,
    max_temp_c: temperature.high,
    min_ph: ph.low,
    max_ph: ph.high,
    min_dgh: hardness.low,
    max_dgh: hardness.high,
  }
}

fn any_temperament(edit rng: Rng) -> Temperament {
  Temperament.all[rng.below(Temperament.all.size)]
}

// Returns a range whose middle is within `drift` of `typical`, and whose ends are within `reach` of
// that middle.
fn range_near(edit rng: Rng, typical: Tenths, drift: Tenths, reach: Tenths, step: Tenths) -> Range {
  drift_steps = drift.units / step.units
  middle = typical + step * rng.between(-drift_steps, drift_steps)
  half_width = step * rng.between(1, reach.units / step.units)
  Range { low: middle - half_width, high: middle + half_width }
}
