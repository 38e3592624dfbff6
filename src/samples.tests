// Helpers for the tests of measuring.
import ./meter { Contents, Meter }
import ./profiles { Profile }
import ./trails { Trail }

pub fn measure(bytes: [u8]) -> Contents {
  var meter = Meter.new()
  meter.feed(bytes)
  meter.finish()
}

pub fn profile_of(bytes: [u8]) -> Profile {
  :text(profile) = measure(bytes) else panic("the sample was taken for a binary file")
  profile
}

// Returns the runs as text, such as "lf 1-2, crlf 3-3".
pub fn outline(trail: Trail) -> Text {
  trail.runs
    .map(run => {
      "{run.fits.preferred()?.title else "mixed"} {run.first_line}-{run.last_line}"
    })
    .join(", ")
}

// Returns the bytes of a text in which %E9 stands for the byte 0xe9.
pub fn raw(text: Str) -> List<u8> {
  var bytes = List<u8>()
  for index, part in text.split('%').list() {
    if index > 0 {
      bytes.push(u8(part[..2].parse_digits(16) else panic("expected two hex digits")))
    }

    bytes.extend(part[if index > 0 { 2 } else { 0 }..])
  }

  bytes
}
