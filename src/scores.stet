part of spelling

// Adds up the verdicts on a line's characters, for each page.

const latin1 = pages.find_where(page => page.habit is :latin1) else panic("Latin-1 is a page")
const latin9 = pages.find_where(page => page.habit is :latin9) else panic("ISO 8859-15 is a page")

// Whether a byte is Latin-1's ¼, ½ or ¾ where a fraction would stand. ISO 8859-15 has Œ, œ and Ÿ
// there.
fn is_fraction(before: u8, byte: u8, after: u8) -> Bool {
  glyphs = pages[latin1].glyphs
  byte is 0xbc..=0xbe
    and (before.is_digit() or not (glyphs[before].is_letter() or glyphs[after].is_letter()))
}

// Whether a byte is another character in ISO 8859-15 than in Latin-1, and a more natural one, as in
// "cœur" and "40 €".
fn favors_latin9(before: u8, byte: u8, after: u8) -> Bool {
  (one, nine) = (pages[latin1].glyphs, pages[latin9].glyphs)
  one[byte].character != nine[byte].character
    and Int(verdict(nine[before], nine[byte], nine[after]))
      < Int(verdict(one[before], one[byte], one[after]))
}

// How well each page reads some bytes.
pub type Scores {
  garbled: [Size; page_count] = [0; page_count],
  penalties: [Int; page_count] = [0; page_count],
  rarities: [Int; page_count] = [0; page_count],
  out_of_place: HabitSet = HabitSet {},
  impossible: HabitSet = HabitSet {},
  has_fraction: Bool = false,
  shows_latin9: Bool = false,  // by something other than a fraction
}

// Whether nothing counts against an encoding.
pub spec fn Scores.is_clean_in(self, encoding: Habit) -> Bool {
  not @out_of_place.has(encoding) and not @impossible.has(encoding) and every index, page in pages {
    if page.habit == encoding { @garbled[index] == 0 and @penalties[index] == 0 }
  }
}

pub fn Scores.new() -> Scores {
  claim every encoding: Habit { result.is_clean_in(encoding) }

  Scores {}
}

// Scores a byte above 0x7f, given its neighbors. It's garbled in a page where it's unnatural, if
// another page reads it as a telltale character in its place. So a foreign letter or a symbol,
// however often it comes, is no reason for a switch.
pub fn Scores.add_byte(edit self, before: u8, byte: u8, after: u8, ends_word: Bool) {
  claim every encoding: Habit {
    if (old self).is_clean_in(encoding) and is_natural(encoding, before, byte, after) {
      @is_clean_in(encoding)
    }
  }

  // Latin-1 and ISO 8859-15 differ only here, and most accents are elsewhere.
  if byte is 0xa4..=0xbe {
    if is_fraction(before, byte, after) {
      @has_fraction = true
    } else if favors_latin9(before, byte, after) {
      @shows_latin9 = true
    }
  }

  var has_telltale = false, is_odd = [false; page_count]
  for index, page in pages {
    (left, glyph, right) = (page.glyphs[before], page.glyphs[byte], page.glyphs[after])
    found = verdict(left, glyph, right)
    is_odd[index] = found is not :natural and not could_begin_name(left, glyph, right)
    @rarities[index] += glyph.rarity
    match found {
      :natural => if is_telltale(left, glyph, right, ends_word) { has_telltale = true }
      :unusual => @penalties[index] += 1
      :out_of_place if is_upright(byte) => @penalties[index] += 1
      :out_of_place => {
        @penalties[index] += 4
        @out_of_place.add(page.habit)
      }
      :impossible => @impossible.add(page.habit)
    }
  }

  if not has_telltale { return }
  for index in 0..page_count { @garbled[index] += Int(is_odd[index]) }
}

// Returns none for an encoding that isn't a page.
pub fn Scores.cost_in(self, encoding: Habit) -> Cost? {
  claim (result is not none) == code_pages.all.has(encoding)
  claim if result is some(cost) and @is_clean_in(encoding) { cost.points == 0 }

  cost = @cost_at(try code_pages.position_of(encoding))
  if not @has_fraction or @shows_latin9 or @impossible.has(:latin9) { return cost }

  // "8½x11" is as natural as "8œx11" seems, and wins the tie. A penalty wouldn't do, since enough
  // fractions would then outweigh a "40 €" on another line.
  match encoding {
    :latin1 | :windows_1252 => min(cost, @cost_at(latin9))
    :latin9 => Cost { ..cost, lost_fractions: 1 }
    else => cost
  }
}

fn Scores.cost_at(self, index: Size) -> Cost {
  Cost { points: @garbled[index], penalty: @penalties[index], rarity: @rarities[index] }
}

// The pages that a line with these scores could be in. There's always one, as the DOS and Mac pages
// have a character for every byte.
pub fn Scores.plausible(self) -> HabitSet {
  claim result.is_within(code_pages.all) and (result.is_empty() or division.has_encoding(result))
  claim every encoding: Habit {
    if code_pages.all.has(encoding) and @is_clean_in(encoding) { result.has(encoding) }
  }

  possible = code_pages.all.without(@impossible)
  natural = possible.without(@out_of_place)
  if natural.is_empty() { possible } else { natural }
}

// The pages in which no character is worse than unusual, and at most `limit` are that. The limit
// has to be less than what one that's out of place costs.
pub fn Scores.with_at_most(self, limit: Size) -> HabitSet {
  claim result.is_within(code_pages.all)
  claim every encoding: Habit {
    if code_pages.all.has(encoding) and @is_clean_in(encoding) { result.has(encoding) }
  }

  var found = HabitSet {}
  for index, page in pages {
    if @penalties[index] <= limit { found.add(page.habit) }
  }

  found.without(@impossible)
}
