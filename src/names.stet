// A catalog's names, end to end in one text.

// An item of up to this many bytes can be copied as one vector.
const window = 32

// Each name is kept as an item of a list, with a space before it and a comma after. `size` counts
// the item's bytes, and `width` the name's characters.
type Span { start: Size, size: Size, width: Size }

pub type Names { text: Text, spans: List<Span> }

pub fn Names.of(names: [Str]) -> Names {
  var text = ""
  text.reserve(names.sum(name => name.size + 2) + window)
  spans = names.map(name => {
    start = text.size
    text.add(" {name},")
    width = if name.is_ascii() { name.size } else { name.char_count() }
    Span { start, size: name.size + 2, width }
  })

  text.add(" ".repeat(window))  // The last item's window mustn't pass the end.
  Names { text, spans }
}

pub fn Names.get(self, at: Size) -> Str {
  span = @spans[at]
  @text[span.start + 1..span.start + span.size - 1]
}

pub inline fn Names.width(self, at: Size) -> Size { @spans[at].width }

pub fn Names.mean_size(self) -> Size { @text.size / max(@spans.size, 1) }

pub inline fn Names.add_item_to(self, edit text: List<u8>, at: Size) {
  span = @spans[at]
  if span.size <= window {
    end = text.size + span.size
    text.extend(@text.bytes[span.start..span.start + window])
    text.truncate(end)
  } else {
    text.extend(@text.bytes[span.start..span.start + span.size])
  }
}
