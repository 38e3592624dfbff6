// Says whether text is stored in bytes or in UTF-16, and finds where one gives way to another.

pub table Form | unit_size: Int | mark: [u8] {
  bytes        | 1              | [0xef, 0xbb, 0xbf]
  utf16_le     | 2              | [0xff, 0xfe]
  utf16_be     | 2              | [0xfe, 0xff]
}

// How many bytes it takes to be sure of text in bytes, and of UTF-16 that has no mark.
const long_stretch = 256
const sample_size = 32

// Nothing here looks further ahead than this many bytes.
pub const lookahead = long_stretch + sample_size

// Returns the unit at a byte offset, or none if the bytes end first.
pub fn Form.unit(self, bytes: [u8], at: Int) -> Int? {
  match self {
    :bytes => Int(try bytes.get(at))
    :utf16_le => Int(try bytes.le16(at))
    :utf16_be => Int(try bytes.be16(at))
  }
}

// Old text has bells, backspaces, page breaks, terminal escapes and DOS's end-of-file mark.
pub fn is_stray_control(code: Int) -> Bool {
  code is 0x01..=0x06 | 0x0e..=0x19 | 0x1c..=0x1f | 0x7f
}

pub spec fn has_utf8_mark_at(bytes: [u8], at: Int) -> Bool {
  bytes.get(at) == 0xef and bytes.get(at + 1) == 0xbb and bytes.get(at + 2) == 0xbf
}

// Returns the form whose byte-order mark `bytes` starts with. UTF-16's marks are also letters in
// Latin-1, so among bytes they count only if UTF-16 follows.
pub fn marked(bytes: [u8], is_among_bytes: Bool) -> Form? {
  claim (result == :bytes) == has_utf8_mark_at(bytes, 0)

  for form in Form.all {
    if not bytes.starts_with(form.mark) { continue }
    if form is :bytes or not is_among_bytes or is_utf16_ahead(form, bytes) { return form }
  }

  none
}

// Whether a mark has a zero byte close behind it, or after a ruling or a word in another alphabet.
fn is_utf16_ahead(form: Form, bytes: [u8]) -> Bool {
  claim if result { bytes.first_items(lookahead).has(0) }

  zero = bytes.first_items(lookahead).find(0) else return false
  zero < 8 or is_alphabetic(form, bytes[form.mark.size..zero - zero % 2])
}

// Recognizes UTF-16 without a mark, which can only be done when it's mostly ASCII.
pub fn unmarked_utf16(bytes: [u8]) -> Form? {
  if not bytes.first_items(8).has(0) { return none }
  sample = bytes.first_items(sample_size)
  if is_western(:utf16_le, sample) { return :utf16_le }
  if is_western(:utf16_be, sample) { :utf16_be } else { none }
}

fn is_western(form: Form, sample: [u8]) -> Bool {
  var unit_count = 0, ascii_count = 0
  while form.unit(sample, 2 * unit_count) is some(code) {
    match code {
      0x09 | 0x0a | 0x0d | 0x20..=0x7e => ascii_count += 1
      0xa0..=0x17f | 0x2010..=0x20ac => {}
      else => return false
    }

    unit_count += 1
  }

  unit_count >= 2 and 2 * ascii_count >= unit_count
}

// Whether what follows in a UTF-16 file is ordinary text, as after `cat` or `>>`. Western text in
// UTF-16 has a zero in nearly every unit, so this looks at the stretch before the next one. If the
// file has had Asian text, which can pass for bytes, it takes a few words to be sure.
pub fn is_byte_text(form: Form, bytes: [u8], has_asian_text: Bool) -> Bool {
  // This settles nearly every unit, and is only here for speed.
  if bytes.get(0) == 0 or bytes.get(1) == 0 { return false }

  stretch = pasted_stretch(form, bytes) else return false
  is_long = stretch.size == long_stretch
  if is_alphabetic(form, stretch) {
    has_emoji = stretch.chunks(2).any(unit => form.unit(unit, 0) is some(0xdc00..=0xdfff))
    has_lines = ends_line(stretch) or (is_long and stretch.any(is_line_break))
    return has_lines and not has_emoji and not has_asian_text
  }

  // Chinese seldom goes far without a byte that's a stray control, or ends as a file of bytes does.
  is_clear = is_long or ends_line(stretch) or stretch.last() == dos_end_of_file
  if has_asian_text { return is_clear and stretch.size >= 16 and stretch.has(' ') }
  is_clear or (stretch.size >= 16 and 4 * stretch.count(byte => byte >= 0x80) <= stretch.size + 4)
}

const dos_end_of_file: u8 = 0x1a
const not_text = ascii_set_where(byte => byte == 0 or is_stray_control(Int(byte)))

fn is_line_break(byte: u8) -> Bool { byte is '\n' | '\r' }

fn ends_line(bytes: [u8]) -> Bool { bytes.last() is some(byte) and is_line_break(byte) }

// The bytes that could have been pasted here. They end where more UTF-16 plainly begins.
fn pasted_stretch(form: Form, bytes: [u8]) -> [u8]? {
  window = bytes.first_items(long_stretch)
  stop = window.find_in(not_text) else window.size
  if find_utf16_mark(window[..stop]) is some(mark) { return window[..mark] }
  if stop == window.size { return window }
  if window[stop] != 0 { return none }

  // The byte before the zero is half of a unit.
  end = max(stop - 1, 0)
  if not ends_line(window[..end]) or ends_in_indian_word(form, window[..stop - stop % 2]) {
    return none
  }

  if unmarked_utf16(bytes[end..]) is none { none } else { window[..end] }
}

// Every letter of some Indian alphabets has the byte of a line break. 0x0a0d is only ever CR LF.
fn ends_in_indian_word(form: Form, bytes: [u8]) -> Bool {
  bytes.last_items(4).chunks(2).all(unit => {
    form.unit(unit, 0) is some(code) and 0x0a00 <= code <= 0x0dff and code != 0x0a0d
  })
}

fn find_utf16_mark(bytes: [u8]) -> Int? {
  var from = 0
  while bytes[from..].find(0xfe) is some(offset) {
    at = from + offset
    if bytes.get(at - 1) == 0xff { return at - 1 }
    if bytes.get(at + 1) == 0xff { return at }
    from = at + 1
  }

  none
}

// Whether these are all units of an alphabet, symbols or emoji. Those have no zero either, and can
// look like text, as "═══" is "P%P%P%". Text in bytes mostly reads as Chinese instead.
fn is_alphabetic(form: Form, bytes: [u8]) -> Bool {
  bytes.chunks(2).all(unit => {
    form.unit(unit, 0) is some(0x0100..=0x2bff | 0xd83c..=0xd83e | 0xdc00..=0xdfff | 0xfe0f)
  })
}
