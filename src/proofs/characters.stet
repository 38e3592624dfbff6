part of characters

// The code point that `bytes` starts with and its size, as the encoding's standard has it.
pub spec fn first_of(encoding: Habit, bytes: [u8]) -> (Int, Int)? {
  claim if result is some((_, size)) { 1 <= size <= min(max_size, bytes.size) }

  byte = try bytes.first()
  if encoding is :utf8 | :utf8_bom {
    return if utf8_whole(bytes, 0) { (utf8_point(bytes, 0), utf8_width(byte)) } else { none }
  }

  if encoding is not (:utf16_le | :utf16_be) {
    return (
      if byte < 0x80 { Int(byte) } else { Int(try code_pages.character_of(encoding, byte)) },
      1,
    )
  }

  high = try unit_at(encoding, bytes, 0)
  if high < 0xd800 or high > 0xdfff { return (high, 2) }
  low = try unit_at(encoding, bytes, 2)
  if high >= 0xdc00 or low < 0xdc00 or low > 0xdfff { return none }
  (0x1_0000 + (high - 0xd800) * 0x400 + low - 0xdc00, 4)
}

spec fn unit_at(encoding: Habit, bytes: [u8], at: Int) -> Int? {
  (first, second) = (Int(try bytes.get(at)), Int(try bytes.get(at + 1)))
  if encoding is :utf16_le { first + 256 * second } else { 256 * first + second }
}

// All the code points of a file in one encoding, or none if it has bytes that aren't defined.
pub spec fn all_of(encoding: Habit, bytes: [u8]) -> [Int]? {
  decreases bytes.size

  if bytes.is_empty() { return [] }
  (code, size) = try first_of(encoding, bytes)
  [code] + try all_of(encoding, bytes[size..])
}

// Whether no bytes stand for a character.
pub spec fn lacks(encoding: Habit, character: Char) -> Bool {
  every bytes: List<u8> {
    if first_of(encoding, bytes) is some((code, _)) { code != Int(character) }
  }
}

// What comes after a character makes no difference to it.
pub proof fn first_is_settled(encoding: Habit, bytes: [u8], later: [u8]) {
  require first_of(encoding, bytes) is not none or bytes.size >= max_size or later.is_empty()
  claim first_of(encoding, bytes + later) == first_of(encoding, bytes)
}

pub proof fn one_more(encoding: Habit, bytes: [u8], codes: [Int], added: [u8], code: Int) {
  require all_of(encoding, bytes) == codes, first_of(encoding, added) == (code, added.size)
  decreases bytes.size
  claim all_of(encoding, bytes + added) == codes + [code]

  if first_of(encoding, bytes) is some((_, size)) {
    first_is_settled(encoding, bytes, added)
    one_more(encoding, bytes[size..], codes[1..], added, code)
  }
}
