// Reads a catalog quickly if it's written in the usual way: with just the usual columns in the
// usual order, no quotes, and no spaces or signs around its numbers. It gives up on anything else,
// and on any mistake, which are left to the full CSV reader.
import ./naming { is_printable_name }
import ./species {
  Diet, Fins, Hardness, Length, Ph, Profile, Salinity, Temperament, Temperature, Tenths, Zone,
}

const header = "name,length_cm,temperament,diet,fins,zone,salinity,"
  + "min_temp_c,max_temp_c,min_ph,max_ph,min_dgh,max_dgh"

const plain_name_bytes = ascii_set_where(byte => byte is ' '..='~' and byte is not ',' | '"')

// These are in the file's order, and the names are as they were written.
pub data Rows { names: List<Str>, profiles: List<Profile> }

pub fn read(text: Str) -> Rows? {
  if not text.starts_with(header) { return none }

  var cursor = Cursor { text, at: header.size }, rows = Rows { names: [], profiles: [] }
  line_count = text.count("\n")
  rows.names.reserve_exact(line_count)
  rows.profiles.reserve_exact(line_count)
  while cursor.at < text.size {
    _ = cursor.skip('\r')
    if not cursor.skip('\n') { return none }
    if cursor.at == text.size { break }

    rows.names.push(try cursor.name())
    rows.profiles.push(try cursor.profile())
  }

  rows
}

type Cursor { text: Str, at: Size }

inline fn Cursor.skip(edit self, byte: u8) -> Bool {
  is_next = @text.bytes.get(@at) == byte
  @at += Int(is_next)
  is_next
}

inline fn Cursor.name(edit self) -> Str? {
  start = @at
  @at = @text.bytes.skip(start, plain_name_bytes)
  if @text.bytes.get(@at) == ',' {
    name = @text[start..@at]
    return if name.is_blank() { none } else { name }
  }

  name = @text[start..].cut(',').0
  @at = start + name.size
  if name.has('"') or name.has('\r') or name.has('\n') or not is_printable_name(name) {
    return none
  }

  name
}

inline fn Cursor.profile(edit self) -> Profile? {
  length = try Length.of(try @number())
  temperament = try @word(Temperament.all, case => case.name)
  diet = try @word(Diet.all, case => case.name)
  fins = try @word(Fins.all, case => case.name)
  zone = try @word(Zone.all, case => case.name)
  salinity = try @word(Salinity.all, case => case.name)
  (min_temp, max_temp) = (try @number(), try Temperature.of(try @number()))
  (min_ph, max_ph) = (try @number(), try Ph.of(try @number()))
  (min_dgh, max_dgh) = (try @number(), try Hardness.of(try @number()))
  if min_temp > max_temp or min_ph > max_ph or min_dgh > max_dgh { return none }

  Profile {
    length: i16(length.units),
    temperament,
    diet,
    fins,
    zone,
    salinity,
    low: [i16(min_temp.units), i16(min_ph.units), i16(min_dgh.units)],
    high: [i16(max_temp.units), i16(max_ph.units), i16(max_dgh.units)],
  }
}

// This and `number` read the comma before their cell, and leave what follows to the next call.
inline fn Cursor.word<T: Plain>(edit self, cases: [T], name_of: fn(T) -> Str) -> T? {
  if not @skip(',') { return none }

  for case in cases {
    if @text.bytes[@at..].starts_with(name_of(case)) {
      @at += name_of(case).size
      return case
    }
  }

  none
}

inline fn Cursor.number(edit self) -> Tenths? {
  if not @skip(',') { return none }

  var whole = try @digit()
  for _ in 0..3 { whole = 10 * whole + (@digit() else break) }
  Tenths.units(10 * whole + if @skip('.') { try @digit() } else { 0 })
}

inline fn Cursor.digit(edit self) -> Int? {
  byte = try @text.bytes.get(@at)
  if not byte.is_digit() { return none }
  @at += 1
  Int(byte - '0')
}
