// Tells the single-byte encodings apart, by how natural each one's reading is in French or English.
// This file judges one character between its neighbors.
part scores, fractions

import ./code_pages { page_count }
import ./division { Cost }
import ./habits { Habit, HabitSet }

// How a character behaves in text. A `joiner` may stand inside a word, and `symbol`s may not.
// `neutral` is ASCII other than letters.
type Role = lower | upper | joiner | symbol | box | neutral | unassigned

// The characters above ASCII that are common in French and English, the most frequent first.
const common = "éà’\u{a0}è«»êÉçôîâùû…À“”–—°ïëœ•€©®§·ÈÊÇÔÎÂŒ".char_list()

// A character's rarity is its place in `common`, or this if it isn't there.
pub const rare = common.size

data Glyph { character: Char, role: Role, rarity: Int = 0 }

// `glyphs` has an item for each byte.
data GlyphPage { habit: Habit, glyphs: List<Glyph> }

const pages: List<GlyphPage> =
  code_pages.pages.map(page => GlyphPage { habit: page.habit, glyphs: page.characters.map(glyph) })

fn ascii_glyph(character: Char) -> Glyph {
  Glyph {
    character,
    role: match character {
      'a'..='z' => :lower
      'A'..='Z' => :upper
      else => :neutral
    },
  }
}

fn glyph(defined: Char?) -> Glyph {
  character = defined else return Glyph { character: '?', role: :unassigned, rarity: rare }
  if Int(character) < 0x80 { return ascii_glyph(character) }
  role: Role = match character {
    '×' | '÷' => :symbol
    'ß'..='ÿ' | 'œ' | 'š' | 'ž' | 'ı' | 'ﬁ' | 'ﬂ' => :lower
    'À'..='Þ' | 'Œ' | 'Š' | 'Ž' | 'Ÿ' => :upper
    '’' | '‘' | '´' | '–' | '—' | '…' | '·' | '°' | 'º' | '\u{a0}' | '\u{ad}' => :joiner
    '─'..='■' => :box
    else => :symbol
  }

  Glyph { character, role, rarity: common.find(character) else rare }
}

// An `unusual` character counts against a page. One that's `out_of_place` rules the page out, if
// another reads the line without any. They go from best to worst.
type Verdict = natural | unusual | out_of_place | impossible

fn Glyph.is_letter(self) -> Bool { @role is :lower | :upper }

// The letters that come after an accented capital in names.
const name_letters = "aàeiouyhlnrsv".char_list()

// Whether a common character is where French spelling doesn't put it, as in "Attendezà" and
// "êchec".
fn is_misspelled(before: Glyph, glyph: Glyph, after: Glyph) -> Bool {
  match glyph.character {
    'à' if before.is_letter() and after.role is :neutral =>
      before.character is not ('l' | 'L' | 'j' | 'ç')
    'à' | 'À' => after.is_letter()
    'ê' => if before.is_letter() { not after.is_letter() } else { after.character != 't' }
    'È' | 'Ç' => after.role is :lower and not could_begin_name(before, glyph, after)
    '…' => before.role is :upper and after.role is :upper
    else => false
  }
}

// "Ève", "Ärzte" and "Úrsula" could be meant, whereas "Ècole" and "Ätat" are misreadings.
fn could_begin_name(before: Glyph, glyph: Glyph, after: Glyph) -> Bool {
  not before.is_letter() and glyph.role is :upper and name_letters.has(after.character)
}

// These make up most of French's accents, and another page seldom has an everyday character in
// their place. That isn't so of è, which is the Mac's ä, or of an ô that ends a word, which is a ™.
// English has its quotation marks and apostrophes. `ends_word` says that no letter follows `after`.
fn is_telltale(before: Glyph, glyph: Glyph, after: Glyph, ends_word: Bool) -> Bool {
  match glyph.character {
    '“' => not before.is_letter() and after.is_letter()
    '’' => ends_word and is_english_ending(before, after)
    'é' | 'É' | 'à' | 'ê' => true
    'â' | 'ô' => before.is_letter() and after.is_letter()
    'ç' => after.character is 'a' | 'o'
    else => false
  }
}

// The ’ of Windows is the Mac's í, so this leaves out the endings of names like "Luís" and "París".
fn is_english_ending(before: Glyph, after: Glyph) -> Bool {
  match after.character {
    't' => before.character == 'n'
    's' => before.is_letter() and before.character is not ('a' | 'l' | 'n' | 'r' | 's' | 'u')
    else => false
  }
}

// Without `inline`, single-byte text is read a sixth slower.
inline fn verdict(before: Glyph, glyph: Glyph, after: Glyph) -> Verdict {
  is_in_word = before.is_letter() and after.is_letter()
  is_alone = not before.is_letter() and not after.is_letter()
  match glyph.role {
    :unassigned => return :impossible
    :upper if before.role is :lower => {
      // É begins so many words that it turns up in joined names, such as "InfoÉtat".
      return if glyph.character == 'É' and after.role is :lower { :unusual } else { :out_of_place }
    }
    :upper if before.role is :upper and after.role is :lower => return :unusual
    :lower if before.role is :upper and after.role is :upper => return :unusual
    :lower | :upper if is_alone and glyph.character is not ('à' | 'À') => return :unusual
    :symbol | :box if is_in_word => return :out_of_place
    :box if before.role is :box or after.role is :box => return :natural
    else => {}
  }

  if glyph.rarity == rare or is_misspelled(before, glyph, after) { :unusual } else { :natural }
}

// In DOS these are │ and ║, which stand between letters wherever a table's cells are full. They
// rule out no page, since excusing them in DOS alone would make a paste of Latin-1's "m³de".
fn is_upright(byte: u8) -> Bool { byte is 0xb3 | 0xba }

// Whether an encoding is a page in which a byte is natural, given its neighbors.
pub spec fn is_natural(encoding: Habit, before: u8, byte: u8, after: u8) -> Bool {
  code_pages.all.has(encoding) and every page in pages {
    if page.habit == encoding {
      verdict(page.glyphs[before], page.glyphs[byte], page.glyphs[after]) is :natural
    }
  }
}

// The pages in which a byte above 0x7f is a natural letter, given its neighbors.
pub fn with_natural_letter(before: u8, byte: u8, after: u8) -> HabitSet {
  var found = HabitSet {}
  for page in pages {
    glyph = page.glyphs[byte]
    if glyph.is_letter() and verdict(page.glyphs[before], glyph, page.glyphs[after]) is :natural {
      found.add(page.habit)
    }
  }

  found
}

pub proof fn blanks_are_alike(encoding: Habit, blank: u8, byte: u8, after: u8) {
  require blank is '\t' | '\n' | '\r'
  claim is_natural(encoding, blank, byte, after) == is_natural(encoding, ' ', byte, after)
}
