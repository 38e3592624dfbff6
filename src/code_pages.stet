// Tells the single-byte encodings apart, by how natural each one's reading is in French or English.
import ./division { Cost }
import ./habits { Habit, HabitSet }

// How a character behaves in text. A `joiner` may stand inside a word, and `symbol`s may not.
// `neutral` is ASCII other than letters.
type Role = lower | upper | joiner | symbol | box | neutral | unassigned

// The characters above ASCII that are common in French and English, the most frequent first.
const common = "éà’\u{a0}è«»êÉçôîâùû…À“”–—°ïëœ•€©®§·ÈÊÇÔÎÂŒ".char_list()

// A character's rarity is its place in `common`, or this if it isn't there.
pub const rare = common.size

data Glyph { character: Char, role: Role, rarity: Int = 0 }

// `glyphs` has an item for each byte.
data Page { habit: Habit, glyphs: List<Glyph> }

const page_count = 6

// The characters for bytes 0x80 to 0xff, with ? where a page has none.
const pages: List<Page> = [
  page(:latin1, [
    "????????????????????????????????",
    "\u{a0}¡¢£¤¥¦§¨©ª«¬\u{ad}®¯°±²³´µ¶·¸¹º»¼½¾¿",
    "ÀÁÂÃÄÅÆÇÈÉÊËÌÍÎÏÐÑÒÓÔÕÖ×ØÙÚÛÜÝÞß",
    "àáâãäåæçèéêëìíîïðñòóôõö÷øùúûüýþÿ",
  ]),
  page(:windows_1252, [
    "€?‚ƒ„…†‡ˆ‰Š‹Œ?Ž??‘’“”•–—˜™š›œ?žŸ",
    "\u{a0}¡¢£¤¥¦§¨©ª«¬\u{ad}®¯°±²³´µ¶·¸¹º»¼½¾¿",
    "ÀÁÂÃÄÅÆÇÈÉÊËÌÍÎÏÐÑÒÓÔÕÖ×ØÙÚÛÜÝÞß",
    "àáâãäåæçèéêëìíîïðñòóôõö÷øùúûüýþÿ",
  ]),
  page(:latin9, [
    "????????????????????????????????",
    "\u{a0}¡¢£€¥Š§š©ª«¬\u{ad}®¯°±²³Žµ¶·ž¹º»ŒœŸ¿",
    "ÀÁÂÃÄÅÆÇÈÉÊËÌÍÎÏÐÑÒÓÔÕÖ×ØÙÚÛÜÝÞß",
    "àáâãäåæçèéêëìíîïðñòóôõö÷øùúûüýþÿ",
  ]),
  page(:dos_850, [
    "ÇüéâäàåçêëèïîìÄÅÉæÆôöòûùÿÖÜø£Ø×ƒ",
    "áíóúñÑªº¿®¬½¼¡«»░▒▓│┤ÁÂÀ©╣║╗╝¢¥┐",
    "└┴┬├─┼ãÃ╚╔╩╦╠═╬¤ðÐÊËÈıÍÎÏ┘┌█▄¦Ì▀",
    "ÓßÔÒõÕµþÞÚÛÙýÝ¯´\u{ad}±‗¾¶§÷¸°¨·¹³²■\u{a0}",
  ]),
  page(:dos_863, [
    "ÇüéâÂà¶çêëèïî‗À§ÉÈÊôËÏûù¤ÔÜ¢£ÙÛƒ",
    "¦´óú¨¸³¯Î⌐¬½¼¾«»░▒▓│┤╡╢╖╕╣║╗╝╜╛┐",
    "└┴┬├─┼╞╟╚╔╩╦╠═╬╧╨╤╥╙╘╒╓╫╪┘┌█▄▌▐▀",
    "αßΓπΣσµτΦΘΩδ∞φε∩≡±≥≤⌠⌡÷≈°∙·√ⁿ²■\u{a0}",
  ]),
  page(:mac_roman, [
    "ÄÅÇÉÑÖÜáàâäãåçéèêëíìîïñóòôöõúùûü",
    "†°¢£§•¶ß®©™´¨≠ÆØ∞±≤≥¥µ∂∑∏π∫ªºΩæø",
    "¿¡¬√ƒ≈∆«»…\u{a0}ÀÃÕŒœ–—“”‘’÷◊ÿŸ\u{2044}€‹›ﬁﬂ",
    "‡·‚„‰ÂÊÁËÈÍÎÏÌÓÔ\u{f8ff}ÒÚÛÙıˆ˜¯˘˙˚¸\u{02dd}˛ˇ",
  ]),
]

fn page(habit: Habit, upper_half: [Str]) -> Page {
  var glyphs = List.filled_by(128, code => ascii_glyph(u8(code)))
  for character in upper_half.join("").chars { glyphs.push(glyph(character)) }
  Page { habit, glyphs }
}

fn ascii_glyph(byte: u8) -> Glyph {
  Glyph {
    character: Char(byte),
    role: match byte {
      'a'..='z' => :lower
      'A'..='Z' => :upper
      else => :neutral
    },
  }
}

fn glyph(character: Char) -> Glyph {
  role: Role = match character {
    '?' => :unassigned
    '×' | '÷' => :symbol
    'ß'..='ÿ' | 'œ' | 'š' | 'ž' | 'ı' | 'ﬁ' | 'ﬂ' => :lower
    'À'..='Þ' | 'Œ' | 'Š' | 'Ž' | 'Ÿ' => :upper
    '’' | '‘' | '´' | '–' | '—' | '…' | '·' | '°' | 'º' | '\u{a0}' | '\u{ad}' => :joiner
    '─'..='■' => :box
    else => :symbol
  }

  Glyph { character, role, rarity: common.find(character) else rare }
}

// An `unusual` character counts against a page. One that's `out_of_place` rules the page out, if
// another reads the line without any. They go from best to worst.
type Verdict = natural | unusual | out_of_place | impossible

fn Glyph.is_letter(self) -> Bool { @role is :lower | :upper }

// The letters that come after an accented capital in names.
const name_letters = "aàeiouyhlnrsv".char_list()

// Whether a common character is where French spelling doesn't put it, as in "Attendezà" and
// "êchec".
fn is_misspelled(before: Glyph, glyph: Glyph, after: Glyph) -> Bool {
  match glyph.character {
    'à' if before.is_letter() and after.role is :neutral =>
      before.character is not ('l' | 'L' | 'j' | 'ç')
    'à' | 'À' => after.is_letter()
    'ê' => if before.is_letter() { not after.is_letter() } else { after.character != 't' }
    'È' | 'Ç' => after.role is :lower and not could_begin_name(before, glyph, after)
    '…' => before.role is :upper and after.role is :upper
    else => false
  }
}

// "Ève", "Ärzte" and "Úrsula" could be meant, whereas "Ècole" and "Ätat" are misreadings.
fn could_begin_name(before: Glyph, glyph: Glyph, after: Glyph) -> Bool {
  not before.is_letter() and glyph.role is :upper and name_letters.has(after.character)
}

// These make up most of French's accents, and another page seldom has an everyday character in
// their place. That isn't so of è, which is the Mac's ä, or of an ô that ends a word, which is a ™.
// English has its quotation marks and apostrophes. `ends_word` says that no letter follows `after`.
fn is_telltale(before: Glyph, glyph: Glyph, after: Glyph, ends_word: Bool) -> Bool {
  match glyph.character {
    '“' => not before.is_letter() and after.is_letter()
    '’' => ends_word and is_english_ending(before, after)
    'é' | 'É' | 'à' | 'ê' => true
    'â' | 'ô' => before.is_letter() and after.is_letter()
    'ç' => after.character is 'a' | 'o'
    else => false
  }
}

// The ’ of Windows is the Mac's í, so this leaves out the endings of names like "Luís" and "París".
fn is_english_ending(before: Glyph, after: Glyph) -> Bool {
  match after.character {
    't' => before.character == 'n'
    's' => before.is_letter() and before.character is not ('a' | 'l' | 'n' | 'r' | 's' | 'u')
    else => false
  }
}

// Without `inline`, single-byte text is read a sixth slower.
inline fn verdict(before: Glyph, glyph: Glyph, after: Glyph) -> Verdict {
  is_in_word = before.is_letter() and after.is_letter()
  is_alone = not before.is_letter() and not after.is_letter()
  match glyph.role {
    :unassigned => return :impossible
    :upper if before.role is :lower => {
      // É begins so many words that it turns up in joined names, such as "InfoÉtat".
      return if glyph.character == 'É' and after.role is :lower { :unusual } else { :out_of_place }
    }
    :upper if before.role is :upper and after.role is :lower => return :unusual
    :lower if before.role is :upper and after.role is :upper => return :unusual
    :lower | :upper if is_alone and glyph.character is not ('à' | 'À') => return :unusual
    :symbol | :box if is_in_word => return :out_of_place
    :box if before.role is :box or after.role is :box => return :natural
    else => {}
  }

  if glyph.rarity == rare or is_misspelled(before, glyph, after) { :unusual } else { :natural }
}

// In DOS these are │ and ║, which stand between letters wherever a table's cells are full. They
// rule out no page, since excusing them in DOS alone would make a paste of Latin-1's "m³de".
fn is_upright(byte: u8) -> Bool { byte is 0xb3 | 0xba }

const latin1 = pages.find_where(page => page.habit is :latin1) else panic("Latin-1 is a page")
const latin9 = pages.find_where(page => page.habit is :latin9) else panic("ISO 8859-15 is a page")

// Whether a byte is Latin-1's ¼, ½ or ¾ where a fraction would stand. ISO 8859-15 has Œ, œ and Ÿ
// there.
fn is_fraction(before: u8, byte: u8, after: u8) -> Bool {
  glyphs = pages[latin1].glyphs
  byte is 0xbc..=0xbe
    and (before.is_digit() or not (glyphs[before].is_letter() or glyphs[after].is_letter()))
}

// Whether a byte is another character in ISO 8859-15 than in Latin-1, and a more natural one, as in
// "cœur" and "40 €".
fn favors_latin9(before: u8, byte: u8, after: u8) -> Bool {
  (one, nine) = (pages[latin1].glyphs, pages[latin9].glyphs)
  one[byte].character != nine[byte].character
    and Int(verdict(nine[before], nine[byte], nine[after]))
      < Int(verdict(one[before], one[byte], one[after]))
}

// How well each page reads some bytes.
pub type Scores {
  garbled: [Size; page_count] = [0; page_count],
  penalties: [Int; page_count] = [0; page_count],
  rarities: [Int; page_count] = [0; page_count],
  out_of_place: HabitSet = HabitSet {},
  impossible: HabitSet = HabitSet {},
  has_fraction: Bool = false,
  shows_latin9: Bool = false,  // by something other than a fraction
}

// Whether an encoding is a page in which a byte is natural, given its neighbors.
pub spec fn is_natural(encoding: Habit, before: u8, byte: u8, after: u8) -> Bool {
  all.has(encoding) and every page in pages {
    if page.habit == encoding {
      verdict(page.glyphs[before], page.glyphs[byte], page.glyphs[after]) is :natural
    }
  }
}

// Whether nothing counts against an encoding.
pub spec fn Scores.is_clean_in(self, encoding: Habit) -> Bool {
  not @out_of_place.has(encoding) and not @impossible.has(encoding) and every index, page in pages {
    if page.habit == encoding { @garbled[index] == 0 and @penalties[index] == 0 }
  }
}

pub fn Scores.new() -> Scores {
  claim every encoding: Habit { result.is_clean_in(encoding) }

  Scores {}
}

// Scores a byte above 0x7f, given its neighbors. It's garbled in a page where it's unnatural, if
// another page reads it as a telltale character in its place. So a foreign letter or a symbol,
// however often it comes, is no reason for a switch.
pub fn Scores.add_byte(edit self, before: u8, byte: u8, after: u8, ends_word: Bool) {
  claim every encoding: Habit {
    if (old self).is_clean_in(encoding) and is_natural(encoding, before, byte, after) {
      @is_clean_in(encoding)
    }
  }

  // Latin-1 and ISO 8859-15 differ only here, and most accents are elsewhere.
  if byte is 0xa4..=0xbe {
    if is_fraction(before, byte, after) {
      @has_fraction = true
    } else if favors_latin9(before, byte, after) {
      @shows_latin9 = true
    }
  }

  var has_telltale = false, is_odd = [false; page_count]
  for index, page in pages {
    (left, glyph, right) = (page.glyphs[before], page.glyphs[byte], page.glyphs[after])
    found = verdict(left, glyph, right)
    is_odd[index] = found is not :natural and not could_begin_name(left, glyph, right)
    @rarities[index] += glyph.rarity
    match found {
      :natural => if is_telltale(left, glyph, right, ends_word) { has_telltale = true }
      :unusual => @penalties[index] += 1
      :out_of_place if is_upright(byte) => @penalties[index] += 1
      :out_of_place => {
        @penalties[index] += 4
        @out_of_place.add(page.habit)
      }
      :impossible => @impossible.add(page.habit)
    }
  }

  if not has_telltale { return }
  for index in 0..page_count { @garbled[index] += Int(is_odd[index]) }
}

const page_numbers = Habit.all.map(habit => pages.find_where(page => page.habit == habit))

// Returns none for an encoding that isn't a page.
pub fn Scores.cost_in(self, encoding: Habit) -> Cost? {
  claim (result is not none) == all.has(encoding)
  claim if result is some(cost) and @is_clean_in(encoding) { cost.points == 0 }

  cost = @cost_at(try page_numbers[Int(encoding)])
  if not @has_fraction or @shows_latin9 or @impossible.has(:latin9) { return cost }

  // "8½x11" is as natural as "8œx11" seems, and wins the tie. A penalty wouldn't do, since enough
  // fractions would then outweigh a "40 €" on another line.
  match encoding {
    :latin1 | :windows_1252 => min(cost, @cost_at(latin9))
    :latin9 => Cost { ..cost, lost_fractions: 1 }
    else => cost
  }
}

fn Scores.cost_at(self, index: Size) -> Cost {
  Cost { points: @garbled[index], penalty: @penalties[index], rarity: @rarities[index] }
}

// Returns none if a page doesn't define the byte, or the encoding isn't a page.
pub fn character_of(encoding: Habit, byte: u8) -> Char? {
  glyph = pages[try page_numbers[Int(encoding)]].glyphs[byte]
  if glyph.role is :unassigned { none } else { glyph.character }
}

// Returns the byte above 0x7f that a page has for a character, if there's one.
pub fn byte_of(encoding: Habit, character: Char) -> u8? {
  claim if result is some(byte) { byte >= 0x80 and character_of(encoding, byte) == character }
  claim every byte: u8 {
    if byte >= 0x80 and character_of(encoding, byte) == character { result is not none }
  }

  // Most pages have their letters near the end.
  for code in reverse 0x80..0x100 {
    if character_of(encoding, u8(code)) == character { return u8(code) }
  }

  none
}

pub const all = HabitSet.of(pages.map(page => page.habit))

// The pages that a line with these scores could be in. There's always one, as the DOS and Mac pages
// have a character for every byte.
pub fn Scores.plausible(self) -> HabitSet {
  claim result.is_within(all) and (result.is_empty() or division.has_encoding(result))
  claim every encoding: Habit {
    if all.has(encoding) and @is_clean_in(encoding) { result.has(encoding) }
  }

  possible = all.without(@impossible)
  natural = possible.without(@out_of_place)
  if natural.is_empty() { possible } else { natural }
}

// The pages in which no character is worse than unusual, and at most `limit` are that. The limit
// has to be less than what one that's out of place costs.
pub fn Scores.with_at_most(self, limit: Size) -> HabitSet {
  claim result.is_within(all)
  claim every encoding: Habit {
    if all.has(encoding) and @is_clean_in(encoding) { result.has(encoding) }
  }

  var found = HabitSet {}
  for index, page in pages {
    if @penalties[index] <= limit { found.add(page.habit) }
  }

  found.without(@impossible)
}

// The pages in which a byte above 0x7f is a natural letter, given its neighbors.
pub fn with_natural_letter(before: u8, byte: u8, after: u8) -> HabitSet {
  var found = HabitSet {}
  for page in pages {
    glyph = page.glyphs[byte]
    if glyph.is_letter() and verdict(page.glyphs[before], glyph, page.glyphs[after]) is :natural {
      found.add(page.habit)
    }
  }

  found
}

pub proof fn blanks_are_alike(encoding: Habit, blank: u8, byte: u8, after: u8) {
  require blank is '\t' | '\n' | '\r'
  claim is_natural(encoding, blank, byte, after) == is_natural(encoding, ' ', byte, after)
}
