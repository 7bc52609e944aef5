// A catalog's names, end to end in one text.

// A name of up to this many bytes can be copied as one vector.
const window = 32

// `width` counts characters.
type Span { start: Size, size: Size, width: Size }

pub type Names { text: Text, spans: List<Span> }

pub fn Names.of(names: [Str]) -> Names {
  var text = ""
  text.reserve(names.sum(name => name.size) + window)
  spans = names.map(name => {
    start = text.size
    text.add(name)
    Span {
      start,
      size: name.size,
      width: if name.is_ascii() { name.size } else { name.char_count() },
    }
  })

  text.add(" ".repeat(window))  // The last name's window mustn't pass the end.
  Names { text, spans }
}

pub fn Names.get(self, at: Size) -> Str {
  span = @spans[at]
  @text[span.start..span.start + span.size]
}

pub inline fn Names.width(self, at: Size) -> Size { @spans[at].width }

pub fn Names.mean_size(self) -> Size { @text.size / max(@spans.size, 1) }

pub inline fn Names.add_to(self, edit text: List<u8>, at: Size) {
  span = @spans[at]
  if span.size <= window {
    end = text.size + span.size
    text.extend(@text.bytes[span.start..][..window])
    text.truncate(end)
  } else {
    text.extend(@text.bytes[span.start..][..span.size])
  }
}
