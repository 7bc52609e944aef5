// The options that describe a hobbyist's tank, which every command takes.
import cli
import ./species { Length, Range, Salinity, Tenths }

pub data TankOptions {
  salinity: Salinity?,  // only species that need this water
  temp: Temperatures?,  // only those that can live at all of these °C, such as 24-26 or 25
  ph: Phs?,             // the same for pH, such as 6.8-7.2
  dgh: Hardnesses?,     // the same for hardness, such as 8-10
  max_length: Length?,  // only those that are no longer than this
  without: List<Text>,  // leave this species out
}

pub TankOptions is cli.Cli {
  salinity as "--salinity KIND",
  temp as "--temp RANGE",
  ph as "--ph RANGE",
  dgh as "--dgh RANGE",
  max_length as "--max-length CM",
  without as "--without SPECIES"
}

pub fn TankOptions.has_any(self) -> Bool {
  @salinity is not none
    or @temp is not none
    or @ph is not none
    or @dgh is not none
    or @max_length is not none
    or not @without.is_empty()
}

// These have the limits of the catalog's columns.
pub type Temperatures = TypedRange where it.is_within(0, 50), "must be from 0 to 50"
pub type Phs = TypedRange where it.is_within(0, 14), "must be from 0 to 14"
pub type Hardnesses = TypedRange where it.is_within(0, 1000), "must be from 0 to 1000"

// A range as it's typed, which is 24-26 where an answer would say 24 to 26.
pub data TypedRange { range: Range }

pub TypedRange is Shown {
  fn text(self) -> Text { "{@range.low}-{@range.high}" }
}

pub TypedRange is FromText {
  misfit = "has to be a number or LOW-HIGH, lowest first, with at most one decimal place"

  fn read(text: Str) -> TypedRange? {
    (first, second) = text.cut('-')
    (low, high) = (try Tenths.read(first), try Tenths.read(second else first))
    if low <= high { TypedRange { range: Range { low, high } } } else { none }
  }
}

fn TypedRange.is_within(self, low: Tenths, high: Tenths) -> Bool {
  Range { low, high }.covers(@range)
}
