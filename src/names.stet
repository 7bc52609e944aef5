// A catalog's names, end to end in one text.

// An item of up to this many bytes can be copied as one vector.
const window = 32

// Each name is kept as an item of a list, with a space before it and a comma after. `size` counts
// the item's bytes, and `width` the name's characters, with any quotes that were added.
type Span { start: Size, size: Size, width: Size }

pub type Names {
  text: Text,
  spans: List<Span>,
  // The names that are quoted in `text`, as they were given, by their positions.
  originals: Map<Size, Text>,
}

pub fn Names.of(names: [Str]) -> Names {
  var text = "", originals = Map<Size, Text>()
  text.reserve(names.sum(name => name.size + 2) + window)
  spans = List.filled_by(names.size, at => {
    name = names[at]
    if not needs_quotes(name) { return add_item(edit text, name) }

    originals[at] = name
    add_item(edit text, quoted(name))
  })

  text.add(" ".repeat(window))  // The last item's window mustn't pass the end.
  Names { text, spans, originals }
}

// In a list, such a name would pass for two, or for a quoted one.
fn needs_quotes(name: Str) -> Bool { name.has(',') or name.starts_with(`"`) }

fn quoted(name: Str) -> Text { "\"{name.replace(`"`, `""`)}\"" }

fn add_item(edit text: Text, shown: Str) -> Span {
  start = text.size
  text.add(" {shown},")
  width = if shown.is_ascii() { shown.size } else { shown.char_count() }
  Span { start, size: shown.size + 2, width }
}

// Returns the name as it was given.
pub fn Names.get(self, at: Size) -> Str {
  if @originals.get(at) is some(name) { return name }

  span = @spans[at]
  @text[span.start + 1..span.start + span.size - 1]
}

// A near copy's sentence has words between its names, so a name that has those words is quoted too.
// That goes for its ends as well: "Salt and" with "Pepper" would read as "Salt" with "and Pepper".
pub fn Names.in_sentence(self, at: Size) -> Text {
  name = @get(at)
  spaced = " {name} "
  has_separator = spaced.contains(" and ") or spaced.contains(" in place of ")
  if has_separator or needs_quotes(name) { quoted(name) } else { name }
}

pub inline fn Names.width(self, at: Size) -> Size { @spans[at].width }

pub fn Names.mean_size(self) -> Size { @text.size / max(@spans.size, 1) }

pub inline fn Names.add_item_to(self, edit text: List<u8>, at: Size) {
  span = @spans[at]
  if span.size <= window {
    end = text.size + span.size
    text.extend(@text.bytes[span.start..span.start + window])
    text.truncate(end)
  } else {
    text.extend(@text.bytes[span.start..span.start + span.size])
  }
}
