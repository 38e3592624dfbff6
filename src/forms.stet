// Says whether text is stored in bytes or in UTF-16, and finds where one gives way to another.

pub table Form | unit_size: Int | mark: [u8] {
  bytes        | 1              | [0xef, 0xbb, 0xbf]
  utf16_le     | 2              | [0xff, 0xfe]
  utf16_be     | 2              | [0xfe, 0xff]
}

// Nothing here looks further ahead than this many bytes.
pub const lookahead = 256

// Returns the unit at a byte offset, or none if the bytes end first.
pub fn Form.unit(self, bytes: [u8], at: Int) -> Int? {
  match self {
    :bytes => Int(try bytes.get(at))
    :utf16_le => Int(try bytes.le16(at))
    :utf16_be => Int(try bytes.be16(at))
  }
}

// Old text has bells, backspaces, page breaks, terminal escapes and DOS's end-of-file mark.
pub fn is_stray_control(code: Int) -> Bool {
  code is 0x01..=0x06 | 0x0e..=0x19 | 0x1c..=0x1f | 0x7f
}

pub spec fn has_utf8_mark_at(bytes: [u8], at: Int) -> Bool {
  bytes.get(at) == 0xef and bytes.get(at + 1) == 0xbb and bytes.get(at + 2) == 0xbf
}

// Returns the form whose byte-order mark `bytes` starts with. UTF-16's marks are also letters in
// Latin-1, so among bytes they count only if UTF-16 follows.
pub fn marked(bytes: [u8], is_among_bytes: Bool) -> Form? {
  claim (result == :bytes) == has_utf8_mark_at(bytes, 0)

  for form in Form.all {
    if not bytes.starts_with(form.mark) { continue }
    if form is :bytes or not is_among_bytes or is_utf16_ahead(form, bytes) { return form }
  }

  none
}

// Whether a mark has a zero byte close behind it, or after a ruling or a word in another alphabet.
fn is_utf16_ahead(form: Form, bytes: [u8]) -> Bool {
  claim if result { bytes.first_items(lookahead).has(0) }

  zero = bytes.first_items(lookahead).find(0) else return false
  zero < 8 or is_alphabetic(form, bytes[form.mark.size..zero - zero % 2])
}

// Recognizes UTF-16 without a mark, which can only be done when it's mostly ASCII.
pub fn unmarked_utf16(bytes: [u8]) -> Form? {
  if not bytes.first_items(8).has(0) { return none }
  sample = bytes.first_items(32)
  if is_western(:utf16_le, sample) { return :utf16_le }
  if is_western(:utf16_be, sample) { :utf16_be } else { none }
}

fn is_western(form: Form, sample: [u8]) -> Bool {
  var unit_count = 0, ascii_count = 0
  while form.unit(sample, 2 * unit_count) is some(code) {
    match code {
      0x09 | 0x0a | 0x0d | 0x20..=0x7e => ascii_count += 1
      0xa0..=0x17f | 0x2010..=0x20ac => {}
      else => return false
    }

    unit_count += 1
  }

  unit_count >= 2 and 2 * ascii_count >= unit_count
}

// Whether what follows in a UTF-16 file is ordinary text, as after `cat` or `>>`. Western text in
// UTF-16 has a zero in nearly every unit, so this looks at the stretch before the next one.
pub fn is_byte_text(form: Form, bytes: [u8]) -> Bool {
  window = bytes.first_items(lookahead)
  stretch = pasted_stretch(form, window) else return false
  if stretch.any(byte => is_stray_control(Int(byte))) { return false }
  if is_alphabetic(form, stretch) { return stretch.ends_with("\n") and stretch.is_ascii() }
  (stretch.ends_with("\n") or stretch.size >= 16)
    and 4 * stretch.count(byte => byte >= 0x80) <= stretch.size + 4
}

// The bytes that could have been pasted here. They end where more UTF-16 plainly begins.
fn pasted_stretch(form: Form, window: [u8]) -> [u8]? {
  zero = window.find(0) else return window
  if find_utf16_mark(window[..zero]) is some(mark) { return window[..mark] }

  // The byte before the zero is half of a unit.
  end = max(zero - 1, 0)
  if not window[..end].ends_with("\n") or is_alphabetic(form, window[..zero - zero % 2]) {
    return none
  }

  if unmarked_utf16(window[end..]) is none { none } else { window[..end] }
}

fn find_utf16_mark(bytes: [u8]) -> Int? {
  for at in 0..bytes.size {
    if bytes.be16(at) is some(0xfeff | 0xfffe) { return at }
  }

  none
}

// Whether these are all units of an alphabet, symbols or emoji. Those have no zero either, and can
// look like text, as "═══" is "P%P%P%". Text in bytes mostly reads as Chinese instead.
fn is_alphabetic(form: Form, bytes: [u8]) -> Bool {
  bytes.chunks(2).all(unit => match form.unit(unit, 0) {
    some(0x0a0d) => false  // CR LF
    some(0x0100..=0x2bff | 0xd83c..=0xd83e | 0xdc00..=0xdfff | 0xfe0f) => true
    else => false
  })
}
