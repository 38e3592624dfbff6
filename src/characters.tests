import ./samples { utf16 }

const encodings = Habit.all.filter(habit => habit.axis is :encoding)

fn bytes_of(encoding: Habit, character: Char) -> List<u8>? {
  var bytes = List<u8>()
  if encode(encoding, character, edit bytes) { return bytes }
  expect bytes.is_empty()
  none
}

test "the pages have the bytes that Python's codecs have" {
  page = each(encodings.filter(habit => code_pages.all.has(habit)))
  for character in "?a\n{samples.characters}".chars {
    expect bytes_of(page, character) == samples.encode("{character}", page)
  }
}

test "Unicode's encodings have every character" (drawn: Char) {
  character = each(drawn, '\u{7f}', '\u{80}', '\u{d7ff}', '\u{ffff}', '\u{10000}', '\u{10ffff}')
  expect bytes_of(:utf8, character) == copy "{character}".bytes
  expect bytes_of(:utf16_le, character) == utf16(:utf16_le, "{character}")
  expect bytes_of(:utf16_be, character) == utf16(:utf16_be, "{character}")
}

test "a character that's written reads back" (character: Char, later: List<u8>) {
  encoding = each(encodings)
  bytes = bytes_of(encoding, character) else return
  expect decode(encoding, bytes + later) == (character, bytes.size)
}

test "a character that's read is written as the same bytes" (later: List<u8>) {
  encoding = each(encodings)
  for first in 0..256 {
    bytes = concat([[u8(first)], later])
    (character, size) = decode(encoding, bytes) else continue
    expect bytes_of(encoding, character) == copy bytes[..size]
  }
}

test "bytes that an encoding doesn't define aren't read" {
  expect decode(each(encodings), []) is none
  expect decode(each(Habit.ascii, :utf8, :latin1, :windows_1252, :latin9), [0x81, 'a']) is none
  expect decode(:utf16_le, samples.raw(each("a", "%3D%D8", "%3D%D8a%00", "%00%DEa%00"))) is none
}
