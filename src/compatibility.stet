// The rules for whether two species can share an aquarium.
import ./species { Measure, Species, Temperament, Tenths }

// The ways in which one species can hurt another. They needn't be mutual.
pub type Harm = eats | bullies | nips_fins

// Which species of a pair does the harm.
pub type Culprit = first | second

pub type Clash = salinity | water(Measure) | harm(Harm, Culprit) | territory

pub fn gets_along(a: Species, b: Species) -> Bool {
  shares_water(a, b) and leaves_alone(a, b) and leaves_alone(b, a) and not are_rivals(a, b)
}

// Returns every reason why the two can't live together.
pub fn clashes(a: Species, b: Species) -> List<Clash> {
  claim result.is_empty() == gets_along(a, b)

  var found = List<Clash>()
  if a.salinity != b.salinity { found.push(:salinity) }
  for measure in Measure.all {
    if not a.range(measure).overlaps(b.range(measure)) { found.push(:water(measure)) }
  }

  for harm in Harm.all {
    if does_harm(a, harm, b) { found.push(:harm(harm, :first)) }
    if does_harm(b, harm, a) { found.push(:harm(harm, :second)) }
  }

  if are_rivals(a, b) { found.push(:territory) }
  found
}

fn shares_water(a: Species, b: Species) -> Bool {
  a.salinity == b.salinity
    and Measure.all.all(measure => a.range(measure).overlaps(b.range(measure)))
}

fn leaves_alone(fish: Species, other: Species) -> Bool {
  not Harm.all.any(harm => does_harm(fish, harm, other))
}

pub fn does_harm(fish: Species, harm: Harm, other: Species) -> Bool {
  match harm {
    :eats => can_swallow(fish, other)
    :bullies => bullies(fish.temperament, other.temperament)
    :nips_fins => fish.temperament is :nippy and other.fins is :long
  }
}

fn can_swallow(fish: Species, other: Species) -> Bool {
  match fish.diet {
    :herbivore => false
    :omnivore => fish.length_cm >= other.length_cm * 4
    :predator => fish.length_cm >= other.length_cm * 2
  }
}

table bullies(fish: Temperament, other: Temperament) -> Bool {
  :aggressive            | :timid or :peaceful => true
  :territorial or :nippy | :timid              => true
  _                      | _                   => false
}

pub fn are_rivals(a: Species, b: Species) -> Bool {
  holds_ground(a) and holds_ground(b) and a.zone == b.zone
}

fn holds_ground(fish: Species) -> Bool { fish.temperament is :territorial | :aggressive }

pub proof fn order_is_ignored(a: Species, b: Species) { claim gets_along(a, b) == gets_along(b, a) }

// What a hobbyist fears, stated from the catalog's columns and without the helpers above.
pub proof fn tankmates_are_safe(a: Species, b: Species) {
  require gets_along(a, b)

  claim if a.diet is :predator { a.length_cm.units < 2 * b.length_cm.units }
  claim if a.diet is not :herbivore { a.length_cm.units < 4 * b.length_cm.units }
  claim if a.temperament is :timid { b.temperament is :timid | :peaceful }
  claim if a.temperament is :peaceful { b.temperament is not :aggressive }
  claim if a.fins is :long { b.temperament is not :nippy }
  claim if a.temperament is :territorial | :aggressive and a.zone == b.zone {
    b.temperament is :timid | :peaceful | :nippy
  }

  claim a.salinity == b.salinity
  claim a.min_temp_c <= b.max_temp_c and a.min_ph <= b.max_ph and a.min_dgh <= b.max_dgh
}

// Rules that kept every pair apart would be safe too, so this says that nothing else parts a pair.
pub proof fn no_pair_is_parted_needlessly(a: Species, b: Species) {
  claim gets_along(a, b) or has_cause_to_avoid(a, b) or has_cause_to_avoid(b, a)
}

// README.md's list of reasons, from one side.
spec fn has_cause_to_avoid(fish: Species, other: Species) -> Bool {
  fish.salinity != other.salinity
    or fish.max_temp_c < other.min_temp_c
    or fish.max_ph < other.min_ph
    or fish.max_dgh < other.min_dgh
    or (other.diet is :predator and other.length_cm.units >= 2 * fish.length_cm.units)
    or (other.diet is :omnivore and other.length_cm.units >= 4 * fish.length_cm.units)
    or (fish.temperament is :timid and other.temperament is :nippy | :territorial | :aggressive)
    or (fish.temperament is :peaceful and other.temperament is :aggressive)
    or (fish.fins is :long and other.temperament is :nippy)
    or (fish.temperament is :territorial | :aggressive
      and other.temperament is :territorial | :aggressive
      and fish.zone == other.zone)
}
