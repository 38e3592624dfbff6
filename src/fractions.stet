part of spelling

// Latin-1's ¼, ½ and ¾ are Œ, œ and Ÿ in ISO 8859-15, and by spelling alone "8œx11" would beat
// "8½x11". So one that stands where a fraction would counts against ISO 8859-15, unless another
// character shows that page.

const latin1_position = code_pages.position_of(:latin1) else panic("Latin-1 is a page")
const latin9_position = code_pages.position_of(:latin9) else panic("ISO 8859-15 is a page")

// For each byte, whether it's another character in ISO 8859-15 than in Latin-1. Few are.
const differs_in_latin9 = List.filled_by(256, byte => {
  code_pages.character_of(:latin1, u8(byte)) != code_pages.character_of(:latin9, u8(byte))
})

// Whether a line has a fraction. It's `overruled` once another character shows ISO 8859-15.
type Fractions = absent | present | overruled

fn Fractions.note(edit self, before: u8, byte: u8, after: u8) {
  if not differs_in_latin9[byte] { return }
  if is_fraction(before, byte, after) {
    if self is :absent { self = :present }
  } else if is_better_in_latin9(before, byte, after) {
    self = :overruled
  }
}

// Whether a byte is Latin-1's ¼, ½ or ¾, and follows a digit or touches no letter.
fn is_fraction(before: u8, byte: u8, after: u8) -> Bool {
  latin1 = pages[latin1_position].glyphs
  touches_letter = latin1[before].is_letter() or latin1[after].is_letter()
  latin1[byte].character is '¼' | '½' | '¾' and (before.is_digit() or not touches_letter)
}

// Whether a byte is more natural in ISO 8859-15 than in Latin-1, as in "cœur" and "40 €".
fn is_better_in_latin9(before: u8, byte: u8, after: u8) -> Bool {
  (latin1, latin9) = (pages[latin1_position].glyphs, pages[latin9_position].glyphs)
  Int(verdict(latin9[before], latin9[byte], latin9[after]))
    < Int(verdict(latin1[before], latin1[byte], latin1[after]))
}

// Adjusts what spelling alone has against an encoding. The pages that have the fractions are made
// to cost no more than ISO 8859-15, which then loses the tie. A penalty wouldn't do, since enough
// fractions would then outweigh a "40 €" on another line.
fn Scores.with_fractions(self, encoding: Habit, cost: Cost) -> Cost {
  if @fractions is not :present or @impossible.has(:latin9) { return cost }
  match encoding {
    :latin1 | :windows_1252 => min(cost, @cost_at(latin9_position))
    :latin9 => Cost { ..cost, tie_breaker: 1 }
    else => cost
  }
}
