// What a catalog knows about one species of fish.
import csv
import ./naming { Name }

pub type Tenths = Decimal(1)
pub type Length = Tenths where 0.1 <= it <= 2000, "must be from 0.1 to 2000"
pub type Temperature = Tenths where 0 <= it <= 50, "must be from 0 to 50"
pub type Ph = Tenths where 0 <= it <= 14, "must be from 0 to 14"
pub type Hardness = Tenths where 0 <= it <= 1000, "must be from 0 to 1000"

pub type Temperament = timid | peaceful | nippy | territorial | aggressive
pub type Diet = herbivore | omnivore | predator
pub type Fins = short | long
pub type Zone = top | middle | bottom
pub type Salinity = fresh | brackish | marine

pub data Species {
  name: Name,
  length_cm: Length,
  temperament: Temperament,
  diet: Diet,
  fins: Fins,
  zone: Zone,
  salinity: Salinity,
  min_temp_c: Temperature,
  max_temp_c: Temperature,
  min_ph: Ph,
  max_ph: Ph,
  min_dgh: Hardness,
  max_dgh: Hardness,
}
  where min_temp_c <= max_temp_c, "min_temp_c is above max_temp_c",
    min_ph <= max_ph, "min_ph is above max_ph",
    min_dgh <= max_dgh, "min_dgh is above max_dgh"

pub Species is csv.Csv

// All of a species but its name, packed small. Its numbers are in tenths, and within the same
// limits as a species'.
pub data Profile {
  length: i16,
  temperament: Temperament,
  diet: Diet,
  fins: Fins,
  zone: Zone,
  salinity: Salinity,
  // These are numbered as in `Measure`.
  low: [i16; 3],
  high: [i16; 3],
}
  where 1 <= length <= 20_000,
    0 <= low[0] <= high[0] <= 500,
    0 <= low[1] <= high[1] <= 140,
    0 <= low[2] <= high[2] <= 10_000

pub fn Species.profile(self) -> Profile {
  Profile {
    length: i16(@length_cm.units),
    temperament: @temperament,
    diet: @diet,
    fins: @fins,
    zone: @zone,
    salinity: @salinity,
    low: [i16(@min_temp_c.units), i16(@min_ph.units), i16(@min_dgh.units)],
    high: [i16(@max_temp_c.units), i16(@max_ph.units), i16(@max_dgh.units)],
  }
}

pub fn Profile.named(self, name: Str) -> Species {
  claim result.profile() == self and result.name == name

  Species {
    // allow(slow-guard): it reads the name just once more than copying it does
    name,
    length_cm: Tenths.units(@length),
    temperament: @temperament,
    diet: @diet,
    fins: @fins,
    zone: @zone,
    salinity: @salinity,
    min_temp_c: Tenths.units(@low[0]),
    max_temp_c: Tenths.units(@high[0]),
    min_ph: Tenths.units(@low[1]),
    max_ph: Tenths.units(@high[1]),
    min_dgh: Tenths.units(@low[2]),
    max_dgh: Tenths.units(@high[2]),
  }
}

// The measurements of the water that a species needs to be within a range.
pub type Measure = temperature | ph | hardness

// Both ends are included.
pub data Range { low: Tenths, high: Tenths }

pub fn Range.overlaps(self, other: Range) -> Bool { @low <= other.high and other.low <= @high }

pub fn Range.covers(self, other: Range) -> Bool { @low <= other.low and other.high <= @high }

pub fn Species.range(self, measure: Measure) -> Range {
  match measure {
    :temperature => Range { low: @min_temp_c, high: @max_temp_c }
    :ph => Range { low: @min_ph, high: @max_ph }
    :hardness => Range { low: @min_dgh, high: @max_dgh }
  }
}

pub fn Measure.describe(self, range: Range) -> Text {
  match self {
    :temperature => "{range} °C"
    :ph => "pH {range}"
    :hardness => "{range} dGH"
  }
}

pub Range is Shown {
  fn text(self) -> Text {
    low = @low.text().without_trailing_zeros()
    if @low == @high { low } else { "{low} to {@high.text().without_trailing_zeros()}" }
  }
}

// Adds the same text without allocating, for a range that isn't below 0.
pub inline fn Range.add_to(self, edit text: List<u8>) {
  add_tenths(edit text, @low)
  if @low != @high {
    text.extend(" to ")
    add_tenths(edit text, @high)
  }
}

inline fn add_tenths(edit text: List<u8>, number: Tenths) {
  whole = number.units / 10
  if whole >= 100 { text.extend_number(whole / 100, 10) }
  if whole >= 10 { text.push('0' + u8(whole / 10 % 10)) }
  text.push('0' + u8(whole % 10))
  if number.units % 10 != 0 { text.extend(['.', '0' + u8(number.units % 10)]) }
}
