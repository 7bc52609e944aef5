// What a catalog knows about one species of fish.
import csv
import unicode

pub type Name = Text where is_printable_name(it), "can't be blank or have control characters"

pub type Tenths = Decimal(1)
pub type Length = Tenths where 0.1 <= it <= 2000, "must be from 0.1 to 2000"
pub type Temperature = Tenths where 0 <= it <= 50, "must be from 0 to 50"
pub type Ph = Tenths where 0 <= it <= 14, "must be from 0 to 14"
pub type Hardness = Tenths where 0 <= it <= 1000, "must be from 0 to 1000"

pub type Temperament = timid | peaceful | nippy | territorial | aggressive
pub type Diet = herbivore | omnivore | predator
pub type Fins = short | long
pub type Zone = top | middle | bottom
pub type Salinity = fresh | brackish | marine

pub data Species {
  name: Name,
  length_cm: Length,
  temperament: Temperament,
  diet: Diet,
  fins: Fins,
  zone: Zone,
  salinity: Salinity,
  min_temp_c: Temperature,
  max_temp_c: Temperature,
  min_ph: Ph,
  max_ph: Ph,
  min_dgh: Hardness,
  max_dgh: Hardness,
}
  where min_temp_c <= max_temp_c, "min_temp_c is above max_temp_c",
    min_ph <= max_ph, "min_ph is above max_ph",
    min_dgh <= max_dgh, "min_dgh is above max_dgh"

pub Species is csv.Csv

fn is_printable_name(name: Str) -> Bool {
  not unicode.trim(name).is_empty() and not name.chars.any(char => char.is_unsafe_to_print())
}

// The measurements of the water that a species needs to be within a range.
pub type Measure = temperature | ph | hardness

// Both ends are included.
pub data Range { low: Tenths, high: Tenths }

pub fn Range.overlaps(self, other: Range) -> Bool { @low <= other.high and other.low <= @high }

pub fn Species.range(self, measure: Measure) -> Range {
  match measure {
    :temperature => Range { low: @min_temp_c, high: @max_temp_c }
    :ph => Range { low: @min_ph, high: @max_ph }
    :hardness => Range { low: @min_dgh, high: @max_dgh }
  }
}

pub fn Measure.describe(self, range: Range) -> Text {
  match self {
    :temperature => "{range} °C"
    :ph => "pH {range}"
    :hardness => "{range} dGH"
  }
}

pub Range is Shown {
  fn text(self) -> Text {
    low = @low.text().without_trailing_zeros()
    if @low == @high { low } else { "{low} to {@high.text().without_trailing_zeros()}" }
  }
}
