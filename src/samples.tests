// Helpers for the tests of measuring.
import ./forms { Form }
import ./habits { Habit }
import ./meter { Contents, Meter }
import ./profiles { Profile }
import ./trails { Trail }

pub fn measure(bytes: [u8]) -> Contents {
  var meter = Meter.new()
  meter.feed(bytes)
  meter.finish()
}

pub fn profile_of(bytes: [u8]) -> Profile {
  :text(profile) = measure(bytes) else panic("the sample was taken for a binary file")
  profile
}

// Returns the runs as text, such as "lf 1-2, crlf 3-3".
pub fn outline(trail: Trail) -> Text {
  trail.runs
    .map(run => {
      "{run.fits.preferred()?.title else "mixed"} {run.first_line}-{run.last_line}"
    })
    .join(", ")
}

// Returns the bytes of a text in which %E9 stands for the byte 0xe9.
pub fn raw(text: Str) -> List<u8> {
  var bytes = List<u8>()
  for index, part in text.split('%').list() {
    if index > 0 {
      bytes.push(u8(part[..2].parse_digits(16) else panic("expected two hex digits")))
    }

    bytes.extend(part[if index > 0 { 2 } else { 0 }..])
  }

  bytes
}

pub const characters = "àâçèéêëîôùûÉÈÀ«»\u{a0}’“”…œ™½²°áäíñóöüÄÚŽŠ‡¼¾€"

// Two hex digits for each of `characters`, as Python's codecs have them.
table codes(encoding: Habit) -> Str {
  :latin1       => "e0e2e7e8e9eaebeef4f9fbc9c8c0abbba0------------bdb2b0e1e4edf1f3f6fcc4da------bcbe--"
  :windows_1252 => "e0e2e7e8e9eaebeef4f9fbc9c8c0abbba0929394859c99bdb2b0e1e4edf1f3f6fcc4da8e8a87bcbe80"
  :latin9       => "e0e2e7e8e9eaebeef4f9fbc9c8c0abbba0--------bd----b2b0e1e4edf1f3f6fcc4dab4a6------a4"
  :dos_850      => "8583878a8288898c93979690d4b7aeafff------------abfdf8a084a1a4a294818ee9------acf3--"
  :dos_863      => "8583878a8288898c93979690918eaeafff------------abfdf8--------a2--81----------acad--"
  :mac_roman    => "88898d8f8e909194999d9e83e9cbc7c8cad5d2d3c9cfaa----a1878a9296979a9f80f2----e0----db"
  else          => ""
}

// Returns a text's bytes, or none if the encoding lacks one of its characters.
pub fn encode(text: Str, encoding: Habit) -> List<u8>? {
  if encoding is :utf8 { return copy text.bytes }
  var bytes = List<u8>()
  for character in text.chars {
    if Int(character) < 0x80 {
      bytes.push(u8(Int(character)))
    } else {
      at = characters.char_list().find(character) else panic("expected one of `characters`")
      digits = try codes(encoding).slice(2 * at, 2 * at + 2)
      bytes.push(u8(try digits.parse_digits(16)))
    }
  }

  bytes
}

pub fn utf16(form: Form, text: Str) -> List<u8> {
  var bytes = List<u8>()
  for unit in text.to_utf16() {
    bytes.extend(if form is :utf16_le { unit.le_bytes() } else { unit.be_bytes() })
  }

  bytes
}

// Joins texts, each in its own encoding.
pub fn pasted(pieces: [(Str, Habit)]) -> List<u8> {
  pieces.flat_map(((text, encoding)) => encode(text, encoding) else panic("can't encode a piece"))
}
