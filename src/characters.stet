// Reads and writes one character, in any encoding that the survey knows.
part proofs/characters

import ./code_pages
import ./forms { Form }
import ./habits { Habit }

pub const mark = '\u{feff}'

// No character takes more bytes than this.
pub const max_size = 4

// Returns the character that `bytes` starts with and its size, or none if the encoding doesn't
// define those bytes.
pub inline fn decode(encoding: Habit, bytes: [u8]) -> (Char, Size)? {
  claim match result {
    some((character, size)) => first_of(encoding, bytes) == (Int(character), size)
    none => first_of(encoding, bytes) is none
  }

  match encoding {
    :utf8 | :utf8_bom => bytes.decode_char(0)
    :utf16_le => decode_utf16(:utf16_le, bytes)
    :utf16_be => decode_utf16(:utf16_be, bytes)
    else => {
      byte = try bytes.first()
      (if byte < 0x80 { Char(byte) } else { try code_pages.character_of(encoding, byte) }, 1)
    }
  }
}

fn decode_utf16(form: Form, bytes: [u8]) -> (Char, Size)? {
  high = try form.unit(bytes, 0)
  if high is not 0xd800..=0xdbff { return (try Char.of(u32(high)), 2) }
  low = try form.unit(bytes, 2)
  if low is not 0xdc00..=0xdfff { return none }
  (try Char.of(u32(0x1_0000 + (high - 0xd800) * 0x400 + (low - 0xdc00))), 4)
}

// Adds a character's bytes to `out`. Returns false, and adds nothing, if the encoding lacks it.
pub fn encode(encoding: Habit, character: Char, edit out: List<u8>) -> Bool {
  claim (old out).is_prefix_of(out) and (result or out == old out)

  // What's added reads back as the character.
  claim if result {
    first_of(encoding, out[old out.size..]) == (Int(character), out.size - old out.size)
  }

  claim result or lacks(encoding, character)

  code = Int(character)
  match encoding {
    :utf16_le | :utf16_be => if code < 0x1_0000 {
      add_unit(encoding, u16(code), edit out)
    } else {
      add_unit(encoding, u16(0xd800 + (code - 0x1_0000) / 0x400), edit out)
      add_unit(encoding, u16(0xdc00 + code % 0x400), edit out)
    }
    _ if code < 0x80 => out.push(u8(code))
    :utf8 | :utf8_bom => out.extend("{character}")
    else => out.push(code_pages.byte_of(encoding, character) else return false)
  }

  true
}

fn add_unit(encoding: Habit, unit: u16, edit out: List<u8>) {
  if encoding is :utf16_le { out.put_le16(unit) } else { out.put_be16(unit) }
}
