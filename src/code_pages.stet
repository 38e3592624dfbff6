// Tells the single-byte encodings apart, by how natural each one's reading is in French or English.
import ./habits { Habit, HabitSet }

// How a character behaves in text. A `joiner` may stand inside a word, and `symbol`s may not.
// `neutral` is ASCII other than letters.
type Role = lower | upper | joiner | symbol | box | neutral | unassigned

// `is_word` is for à, the one accented letter that stands alone, and that no letter follows.
data Glyph { role: Role, is_rare: Bool = false, is_word: Bool = false }

// `glyphs` has an item for each byte.
data Page { habit: Habit, glyphs: List<Glyph> }

const page_count = 6

// The characters for bytes 0x80 to 0xff, with ? where a page has none.
const pages: List<Page> = [
  page(:latin1, [
    "????????????????????????????????",
    "\u{a0}¡¢£¤¥¦§¨©ª«¬\u{ad}®¯°±²³´µ¶·¸¹º»¼½¾¿",
    "ÀÁÂÃÄÅÆÇÈÉÊËÌÍÎÏÐÑÒÓÔÕÖ×ØÙÚÛÜÝÞß",
    "àáâãäåæçèéêëìíîïðñòóôõö÷øùúûüýþÿ",
  ]),
  page(:windows_1252, [
    "€?‚ƒ„…†‡ˆ‰Š‹Œ?Ž??‘’“”•–—˜™š›œ?žŸ",
    "\u{a0}¡¢£¤¥¦§¨©ª«¬\u{ad}®¯°±²³´µ¶·¸¹º»¼½¾¿",
    "ÀÁÂÃÄÅÆÇÈÉÊËÌÍÎÏÐÑÒÓÔÕÖ×ØÙÚÛÜÝÞß",
    "àáâãäåæçèéêëìíîïðñòóôõö÷øùúûüýþÿ",
  ]),
  page(:latin9, [
    "????????????????????????????????",
    "\u{a0}¡¢£€¥Š§š©ª«¬\u{ad}®¯°±²³Žµ¶·ž¹º»ŒœŸ¿",
    "ÀÁÂÃÄÅÆÇÈÉÊËÌÍÎÏÐÑÒÓÔÕÖ×ØÙÚÛÜÝÞß",
    "àáâãäåæçèéêëìíîïðñòóôõö÷øùúûüýþÿ",
  ]),
  page(:dos_850, [
    "ÇüéâäàåçêëèïîìÄÅÉæÆôöòûùÿÖÜø£Ø×ƒ",
    "áíóúñÑªº¿®¬½¼¡«»░▒▓│┤ÁÂÀ©╣║╗╝¢¥┐",
    "└┴┬├─┼ãÃ╚╔╩╦╠═╬¤ðÐÊËÈıÍÎÏ┘┌█▄¦Ì▀",
    "ÓßÔÒõÕµþÞÚÛÙýÝ¯´\u{ad}±‗¾¶§÷¸°¨·¹³²■\u{a0}",
  ]),
  page(:dos_863, [
    "ÇüéâÂà¶çêëèïî‗À§ÉÈÊôËÏûù¤ÔÜ¢£ÙÛƒ",
    "¦´óú¨¸³¯Î⌐¬½¼¾«»░▒▓│┤╡╢╖╕╣║╗╝╜╛┐",
    "└┴┬├─┼╞╟╚╔╩╦╠═╬╧╨╤╥╙╘╒╓╫╪┘┌█▄▌▐▀",
    "αßΓπΣσµτΦΘΩδ∞φε∩≡±≥≤⌠⌡÷≈°∙·√ⁿ²■\u{a0}",
  ]),
  page(:mac_roman, [
    "ÄÅÇÉÑÖÜáàâäãåçéèêëíìîïñóòôöõúùûü",
    "†°¢£§•¶ß®©™´¨≠ÆØ∞±≤≥¥µ∂∑∏π∫ªºΩæø",
    "¿¡¬√ƒ≈∆«»…\u{a0}ÀÃÕŒœ–—“”‘’÷◊ÿŸ\u{2044}€‹›ﬁﬂ",
    "‡·‚„‰ÂÊÁËÈÍÎÏÌÓÔ\u{f8ff}ÒÚÛÙıˆ˜¯˘˙˚¸\u{02dd}˛ˇ",
  ]),
]

fn page(habit: Habit, upper_half: [Str]) -> Page {
  var glyphs = List.filled_by(128, code => ascii_glyph(u8(code)))
  for character in upper_half.join("").chars { glyphs.push(glyph(character)) }
  Page { habit, glyphs }
}

fn ascii_glyph(byte: u8) -> Glyph {
  Glyph {
    role: match byte {
      'a'..='z' => :lower
      'A'..='Z' => :upper
      else => :neutral
    },
  }
}

fn glyph(character: Char) -> Glyph {
  role: Role = match character {
    '?' => :unassigned
    '×' | '÷' => :symbol
    'ß'..='ÿ' | 'œ' | 'š' | 'ž' | 'ı' | 'ﬁ' | 'ﬂ' => :lower
    'À'..='Þ' | 'Œ' | 'Š' | 'Ž' | 'Ÿ' => :upper
    '’' | '‘' | '´' | '–' | '—' | '…' | '·' | '°' | 'º' | '\u{a0}' | '\u{ad}' => :joiner
    '─'..='■' => :box
    else => :symbol
  }

  common = "àâçèéêëîïôùûœÀÂÇÈÉÊÎÔŒ’–—…\u{a0}«»“”•·°€©®§"
  Glyph { role, is_rare: not common.contains("{character}"), is_word: character is 'à' | 'À' }
}

// An `unusual` character counts against a page. One that's `out_of_place` rules the page out, if
// another reads the line without any.
type Verdict = natural | unusual | out_of_place | impossible

fn Glyph.is_letter(self) -> Bool { @role is :lower | :upper }

fn verdict(before: Glyph, glyph: Glyph, after: Glyph) -> Verdict {
  is_in_word = before.is_letter() and after.is_letter()
  is_alone = not before.is_letter() and not after.is_letter()
  match glyph.role {
    :unassigned => return :impossible
    :upper if before.role is :lower => return :out_of_place
    :upper if before.role is :upper and after.role is :lower => return :unusual
    :lower if before.role is :upper and after.role is :upper => return :unusual
    :lower | :upper if is_alone and not glyph.is_word => return :unusual
    :lower | :upper if glyph.is_word and after.is_letter() => return :unusual
    :symbol | :box if is_in_word => return :out_of_place
    :box if before.role is :box or after.role is :box => return :natural
    else => {}
  }

  if glyph.is_rare { :unusual } else { :natural }
}

// How well each page reads some bytes.
pub type Scores {
  penalties: [Int; page_count] = [0; page_count],
  out_of_place: HabitSet = HabitSet {},
  impossible: HabitSet = HabitSet {},
}

pub fn Scores.new() -> Scores { Scores {} }

// Scores a byte above 0x7f, given its neighbors.
pub fn Scores.add_byte(edit self, before: u8, byte: u8, after: u8) {
  for index, page in pages {
    match verdict(page.glyphs[before], page.glyphs[byte], page.glyphs[after]) {
      :natural => {}
      :unusual => @penalties[index] += 1
      :out_of_place => {
        @penalties[index] += 4
        @out_of_place.add(page.habit)
      }
      :impossible => @impossible.add(page.habit)
    }
  }
}

pub fn Scores.add_penalties(edit self, other: Scores) {
  for index in 0..page_count { @penalties[index] += other.penalties[index] }
}

pub const all = HabitSet.of(pages.map(page => page.habit))

// The pages that a line with these scores could be in. There's always one, as the DOS and Mac pages
// have a character for every byte.
pub fn Scores.plausible(self) -> HabitSet {
  possible = all.without(@impossible)
  natural = possible.without(@out_of_place)
  if natural.is_empty() { possible } else { natural }
}

// The pages in which every character is natural.
pub fn Scores.flawless(self) -> HabitSet {
  var found = HabitSet {}
  for index, page in pages {
    if @penalties[index] == 0 { found.add(page.habit) }
  }

  found.without(@impossible)
}

// Removes from `fits` each page that reads less naturally than another in it.
pub fn Scores.keep_likeliest(self, fits: HabitSet) -> HabitSet {
  var least = Int.max_value(), worse = HabitSet {}
  for index, page in pages {
    if fits.has(page.habit) { least = min(least, @penalties[index]) }
  }

  for index, page in pages {
    if @penalties[index] > least { worse.add(page.habit) }
  }

  fits.without(worse)
}
