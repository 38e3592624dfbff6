part of spelling

// Adds up the verdicts on a line's characters, for each page.

// How well each page reads some bytes.
pub type Scores {
  garbled: [Size; page_count] = [0; page_count],
  penalties: [Int; page_count] = [0; page_count],
  rarities: [Int; page_count] = [0; page_count],
  out_of_place: HabitSet = HabitSet {},
  impossible: HabitSet = HabitSet {},
  fractions: Fractions = :absent,
}

// Whether nothing counts against an encoding.
pub spec fn Scores.is_clean_in(self, encoding: Habit) -> Bool {
  not @out_of_place.has(encoding) and not @impossible.has(encoding) and every index, page in pages {
    if page.habit == encoding { @garbled[index] == 0 and @penalties[index] == 0 }
  }
}

pub fn Scores.new() -> Scores {
  claim every encoding: Habit { result.is_clean_in(encoding) }

  Scores {}
}

// Scores a byte above 0x7f, given its neighbors. It's garbled in a page where it's unnatural, if
// another page reads it as a telltale character in its place. So a foreign letter or a symbol,
// however often it comes, is no reason for a switch.
pub fn Scores.add_byte(edit self, before: u8, byte: u8, after: u8, ends_word: Bool) {
  claim every encoding: Habit {
    if (old self).is_clean_in(encoding) and is_natural(encoding, before, byte, after) {
      @is_clean_in(encoding)
    }
  }

  @fractions.note(before, byte, after)
  var has_telltale = false, is_odd = [false; page_count]
  for index, page in pages {
    (left, glyph, right) = (page.glyphs[before], page.glyphs[byte], page.glyphs[after])
    found = verdict(left, glyph, right)
    is_odd[index] = found is not :natural and not could_begin_name(left, glyph, right)
    @rarities[index] += glyph.rarity
    match found {
      :natural => if is_telltale(left, glyph, right, ends_word) { has_telltale = true }
      :unusual => @penalties[index] += 1
      :out_of_place if is_upright(byte) => @penalties[index] += 1
      :out_of_place => {
        @penalties[index] += 4
        @out_of_place.add(page.habit)
      }
      :impossible => @impossible.add(page.habit)
    }
  }

  if not has_telltale { return }
  for index in 0..page_count { @garbled[index] += Int(is_odd[index]) }
}

// Returns none for an encoding that isn't a page.
pub fn Scores.cost_in(self, encoding: Habit) -> Cost? {
  claim (result is not none) == code_pages.all.has(encoding)
  claim if result is some(cost) and @is_clean_in(encoding) { cost.points == 0 }

  @with_fractions(encoding, @cost_at(try code_pages.position_of(encoding)))
}

// What spelling alone has against the page at this position.
fn Scores.cost_at(self, index: Size) -> Cost {
  Cost { points: @garbled[index], penalty: @penalties[index], rarity: @rarities[index] }
}

// The pages that a line with these scores could be in. There's always one, as the DOS and Mac pages
// have a character for every byte.
pub fn Scores.plausible(self) -> HabitSet {
  claim result.is_within(code_pages.all) and (result.is_empty() or division.has_encoding(result))
  claim every encoding: Habit {
    if code_pages.all.has(encoding) and @is_clean_in(encoding) { result.has(encoding) }
  }

  possible = code_pages.all.without(@impossible)
  natural = possible.without(@out_of_place)
  if natural.is_empty() { possible } else { natural }
}

// The pages in which no character is worse than unusual, and at most `limit` are that. The limit
// has to be less than what one that's out of place costs.
pub fn Scores.with_at_most(self, limit: Size) -> HabitSet {
  claim result.is_within(code_pages.all)
  claim every encoding: Habit {
    if code_pages.all.has(encoding) and @is_clean_in(encoding) { result.has(encoding) }
  }

  var found = HabitSet {}
  for index, page in pages {
    if @penalties[index] <= limit { found.add(page.habit) }
  }

  found.without(@impossible)
}
