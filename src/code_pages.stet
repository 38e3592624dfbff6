// The single-byte encodings, which are called pages, and the character that each has for each byte.
import ./habits { Habit, HabitSet }

// `characters` has an item for each byte, which is none if the page doesn't define it.
pub data Page { habit: Habit, characters: List<Char?> }

pub const page_count = 6

// The characters for bytes 0x80 to 0xff, with ? where a page has none.
pub const pages: List<Page> = [
  page(:latin1, [
    "????????????????????????????????",
    "\u{a0}¡¢£¤¥¦§¨©ª«¬\u{ad}®¯°±²³´µ¶·¸¹º»¼½¾¿",
    "ÀÁÂÃÄÅÆÇÈÉÊËÌÍÎÏÐÑÒÓÔÕÖ×ØÙÚÛÜÝÞß",
    "àáâãäåæçèéêëìíîïðñòóôõö÷øùúûüýþÿ",
  ]),
  page(:windows_1252, [
    "€?‚ƒ„…†‡ˆ‰Š‹Œ?Ž??‘’“”•–—˜™š›œ?žŸ",
    "\u{a0}¡¢£¤¥¦§¨©ª«¬\u{ad}®¯°±²³´µ¶·¸¹º»¼½¾¿",
    "ÀÁÂÃÄÅÆÇÈÉÊËÌÍÎÏÐÑÒÓÔÕÖ×ØÙÚÛÜÝÞß",
    "àáâãäåæçèéêëìíîïðñòóôõö÷øùúûüýþÿ",
  ]),
  page(:latin9, [
    "????????????????????????????????",
    "\u{a0}¡¢£€¥Š§š©ª«¬\u{ad}®¯°±²³Žµ¶·ž¹º»ŒœŸ¿",
    "ÀÁÂÃÄÅÆÇÈÉÊËÌÍÎÏÐÑÒÓÔÕÖ×ØÙÚÛÜÝÞß",
    "àáâãäåæçèéêëìíîïðñòóôõö÷øùúûüýþÿ",
  ]),
  page(:dos_850, [
    "ÇüéâäàåçêëèïîìÄÅÉæÆôöòûùÿÖÜø£Ø×ƒ",
    "áíóúñÑªº¿®¬½¼¡«»░▒▓│┤ÁÂÀ©╣║╗╝¢¥┐",
    "└┴┬├─┼ãÃ╚╔╩╦╠═╬¤ðÐÊËÈıÍÎÏ┘┌█▄¦Ì▀",
    "ÓßÔÒõÕµþÞÚÛÙýÝ¯´\u{ad}±‗¾¶§÷¸°¨·¹³²■\u{a0}",
  ]),
  page(:dos_863, [
    "ÇüéâÂà¶çêëèïî‗À§ÉÈÊôËÏûù¤ÔÜ¢£ÙÛƒ",
    "¦´óú¨¸³¯Î⌐¬½¼¾«»░▒▓│┤╡╢╖╕╣║╗╝╜╛┐",
    "└┴┬├─┼╞╟╚╔╩╦╠═╬╧╨╤╥╙╘╒╓╫╪┘┌█▄▌▐▀",
    "αßΓπΣσµτΦΘΩδ∞φε∩≡±≥≤⌠⌡÷≈°∙·√ⁿ²■\u{a0}",
  ]),
  page(:mac_roman, [
    "ÄÅÇÉÑÖÜáàâäãåçéèêëíìîïñóòôöõúùûü",
    "†°¢£§•¶ß®©™´¨≠ÆØ∞±≤≥¥µ∂∑∏π∫ªºΩæø",
    "¿¡¬√ƒ≈∆«»…\u{a0}ÀÃÕŒœ–—“”‘’÷◊ÿŸ\u{2044}€‹›ﬁﬂ",
    "‡·‚„‰ÂÊÁËÈÍÎÏÌÓÔ\u{f8ff}ÒÚÛÙıˆ˜¯˘˙˚¸\u{02dd}˛ˇ",
  ]),
]

fn page(habit: Habit, upper_half: [Str]) -> Page {
  var characters = List<Char?>()
  for code in 0..0x80 { characters.push(Char(u8(code))) }
  for character in upper_half.join("").chars {
    characters.push(if character == '?' { none } else { character })
  }

  Page { habit, characters }
}

pub const all = HabitSet.of(pages.map(page => page.habit))

const positions = Habit.all.map(habit => pages.find_where(page => page.habit == habit))

// Returns an encoding's position in `pages`, or none if it isn't a page.
pub fn position_of(encoding: Habit) -> Size? { positions[Int(encoding)] }

// Returns none if a page doesn't define the byte, or the encoding isn't a page.
pub fn character_of(encoding: Habit, byte: u8) -> Char? {
  pages[try position_of(encoding)].characters[byte]
}

// Returns the byte above 0x7f that a page has for a character, if there's one.
pub fn byte_of(encoding: Habit, character: Char) -> u8? {
  claim if result is some(byte) { byte >= 0x80 and character_of(encoding, byte) == character }
  claim every byte: u8 {
    if byte >= 0x80 and character_of(encoding, byte) == character { result is not none }
  }

  // Most pages have their letters near the end.
  for code in reverse 0x80..0x100 {
    if character_of(encoding, u8(code)) == character { return u8(code) }
  }

  none
}

test "every page has an item for every byte" {
  expect pages.size == page_count and pages.all(page => page.characters.size == 256)
}
