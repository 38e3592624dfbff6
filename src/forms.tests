import ./habits { Habit }
import ./samples { measure, outline, profile_of, raw, utf16 }

fn encodings(parts: [List<u8>]) -> Text {
  outline(profile_of(parts.flat_map(part => part)).encoding)
}

test "UTF-16 is text, with or without its mark" {
  (form, title) = each((Form.utf16_le, "utf-16le"), (Form.utf16_be, "utf-16be"))
  profile = profile_of(utf16(form, "{each("", "\u{feff}")}L’été…\r\n    à\r\n\tb\n"))
  expect outline(profile.encoding) == "{title} 1-3"
  expect outline(profile.line_ending) == "crlf 1-2, lf 3-3"
  expect outline(profile.indentation) == "4 spaces 2-2, tabs 3-3"
}

test "other scripts in UTF-16 aren't taken for pasted bytes" {
  text = each("ᐃᓄᒃᑎᑐᑦ ᐅᖃᐅᓯᖅ\n", "中文上不上海上午\n", "「こんにちは」と上\n", "• • •", "上海")
  expect encodings([utf16(:utf16_le, "\u{feff}a\n{text}")]) == "utf-16le 1-2"
}

test "a word of Punjabi or a closing emoji leaves a UTF-16 file whole" {
  expect encodings([utf16(:utf16_le, "\u{feff}Bonjour\nਪੰਜਾਬੀ ਵਿੱਚ\nSalut\n")]) == "utf-16le 1-3"
  expect encodings([utf16(:utf16_be, "\u{feff}Merci\n😊")]) == "utf-16be 1-2"
}

table Phrase | text: Str {
  word       | "Québec"
  blank      | " "
  line_break | "\r\n"
  ligature   | "œ"
  quotes     | "“’”"
  dots       | "…"
  dash       | "—"
  ruling     | "╠═"
  arrow      | "→"
  euro       | "€"
  syllabics  | "ᓄᓇᕗᑦ"
}

test "a file in UTF-16 has no switch" (phrases: List<(Phrase, u8)>) {
  text = phrases.map(((phrase, count)) => phrase.text.repeat(Int(count))).join("")
  expect not profile_of(utf16(each(Form.utf16_le, :utf16_be), "\u{feff}{text}")).encoding.is_mixed()
}

table Block | start: Int {
  greek     | 0x0300
  hindi     | 0x0900
  punjabi   | 0x0a00
  malayalam | 0x0d00
  syllabics | 0x1400
  boxes     | 0x2500
  braille   | 0x2800
  kana      | 0x3000
  chinese   | 0x4e00
  korean    | 0xac00
  emoji     | 0x1f600
}

// A character's place in its block. None stands for 0x0a, the byte of a line break.
type Place = u8?

fn Block.character(self, place: Place) -> Text {
  code = @start + Int(place else 0x0a)

  // Unicode leaves this one out, so that it can't be confused with CR LF.
  if code == 0x0a0d { return "" }
  "{Char.of(u32(code)) else panic("no block has surrogates")}"
}

type Word = List<Place> where it.size <= 4

test "words of any script leave a UTF-16 file whole" (words: List<(Block, Word)>) {
  (form, habit) = each((Form.utf16_le, Habit.utf16_le), (Form.utf16_be, Habit.utf16_be))
  texts = words.map(((block, word)) => word.map(place => block.character(place)).join(""))
  bytes = utf16(form, "\u{feff}Titre\n{texts.join(each(" ", "\n", ", en français : "))}\n")
  expect profile_of(bytes).fits(:encoding).has(habit)
}

test "any emoji may end a UTF-16 file" (place: Place) {
  text = "\u{feff}Merci {Block.emoji.character(place)}"
  expect not profile_of(utf16(each(Form.utf16_le, :utf16_be), text)).encoding.is_mixed()
}

test "a row of symbols in UTF-16 isn't taken for pasted bytes" {
  (form, title) = each((Form.utf16_le, "utf-16le"), (Form.utf16_be, "utf-16be"))
  row = each("═", "…", "•", "╔═╗", "★").repeat(each(8, 132))
  expect encodings([utf16(form, "\u{feff}été\n{row}{each("", "\n")}")]) == "{title} 1-2"
}

test "bytes pasted after UTF-16 are found, though they begin with blanks or have no line break" {
  wide = utf16(each(Form.utf16_le, :utf16_be), "\u{feff}un\n")
  rest = each("{" ".repeat(20)}Title", "{"#".repeat(21)}\n", "a line that has no ending")
  expect encodings([wide, raw(rest)]).ends_with(" 1-1, ascii 2-2")
}

test "a surrogate pair is text, and broken UTF-16 is binary" {
  expect encodings([raw("%FF%FE%3D%D8%00%DEa%00")]) == "utf-16le 1-1"
  expect measure(raw(each("%FF%FE%3D%D8a%00", "%FF%FE%00%DE", "%FF%FEa%00b", "%FF%FE%00%00")))
    == :binary
}

test "UTF-16 pasted between other files is found" {
  wide = utf16(:utf16_le, "\u{feff}un\r\ndeux\r\n")
  expect encodings([raw("one\ntwo\n"), wide, raw("three\nfour\n")])
    == "ascii 1-2, utf-16le 3-4, ascii 5-6"
  expect encodings([wide, raw("caf%E9 noir\n"), utf16(:utf16_be, "\u{feff}trois\n")])
    == "utf-16le 1-2, latin1 3-3, utf-16be 4-4"
  expect encodings([raw("été\n"), utf16(:utf16_le, "sans marque\n")]) == "utf-8 1-1, utf-16le 2-2"
  expect encodings([wide, wide]) == "utf-16le 1-2, utf-16le 3-4"
}

test "a file pasted onto an unfinished line makes that line mixed" {
  wide = utf16(:utf16_le, "\u{feff}un\ndeux")
  expect encodings([wide, raw("two\nthree\n")]) == "utf-16le 1-1, mixed 2-2, ascii 3-3"
  expect encodings([raw("one"), wide]) == "mixed 1-1, utf-16le 2-2"
  expect encodings([raw("one%EF%BB%BFtwo\n")]) == "mixed 1-1"
}

test "Latin-1 that looks like a mark isn't one" {
  expect not encodings([raw("a\n%FF%FE b\n")]).contains("utf-16")
}

test "UTF-16 that begins with a ruling is found by its mark" {
  ruled = utf16(:utf16_le, "\u{feff}═════\nTitre\n")
  expect encodings([raw("été\n"), ruled]) == "utf-8 1-1, utf-16le 2-3"
  expect encodings([utf16(:utf16_be, "\u{feff}un\n"), ruled]) == "utf-16be 1-1, utf-16le 2-3"
}

// What a file is stored as, where that's UTF-16 with its mark.
type Wide = Form where it is not :bytes

fn title_of(form: Wide) -> Str {
  if form is :utf16_le { "utf-16le" } else { "utf-16be" }
}

test "a mark of UTF-16 begins a run, whatever Western text follows it" (
  first: Form,
  second: Wide,
  opening: List<Phrase>,
) {
  text = opening.first_items(20).map(phrase => phrase.text).join("") + "\n"
  (before, title) = if Wide.of(first) is some(form) {
    (utf16(form, "\u{feff}été\n"), title_of(form))
  } else {
    (raw("été\n"), "utf-8")
  }

  expect encodings([before, utf16(second, "\u{feff}{text}")])
    == "{title} 1-1, {title_of(second)} 2-{1 + text.count("\n")}"
}

test "French pasted after UTF-16 is found, however many of its bytes are above ASCII" {
  wide = utf16(:utf16_le, "\u{feff}un\n")
  ruling = "%C9{"%CD".repeat(40)}%BB\r\n"
  expect encodings([wide, raw("{ruling}{"Premi%8Are r%82vision\r\n".repeat(20)}")])
    == "utf-16le 1-1, cp850 2-22"
  expect encodings([wide, raw("déjà payé\n")]) == "utf-16le 1-1, utf-8 2-2"
}

table Pasted   | bytes: Str {
  english      | "See the annex."
  letter       | "%E0"
  short_utf8   | "déjà payé"
  short_latin1 | "%E9t%E9"
  dos_ruling   | "%C9%CD%CD%CD%CD%CD%CD%CD%CD%CD%CD%CD%CD%BB"
  utf8_ruling  | "────────"
  stars        | "****"
  blank        | ""
}

table Sequel | text: Str {
  nothing    | ""
  marked     | "\u{feff}trois\n"
  unmarked   | "trois\n"
}

// Expects the pasted lines to be just those between the runs of UTF-16.
fn expect_found(form: Wide, first_line: Str, lines: [Pasted], ending: Str, sequel: Sequel) {
  // Without a mark, the zero that begins big-endian text could as well end the unit before it.
  if form is :utf16_be and sequel is :unmarked { return }
  piece = raw(lines.map(line => "{line.bytes}{ending}").join(""))
  runs = profile_of(
    utf16(form, "\u{feff}{first_line}\n") + piece + utf16(form, sequel.text)
  ).encoding.runs
  wide = runs.filter(run => run.fits.preferred()?.title == title_of(form))
  last = lines.size + 2
  expect wide.map(run => (run.first_line, run.last_line))
    == if sequel is :nothing { [(1, 1)] } else { [(1, 1), (last, last)] }
  expect runs[1].first_line == 2 and runs.all(run => not run.fits.is_empty())
}

test "any lines of bytes are found after UTF-16" (form: Wide, lines: List<Pasted>, sequel: Sequel) {
  expect_found(form, "un", lines + [:short_utf8], each("\n", "\r\n", "\r"), sequel)
}

test "a sentence is found after UTF-16 that has Chinese" (form: Wide, lines: List<Pasted>) {
  expect_found(form, "中文", [Pasted.english, :english] + lines, "\r\n", each(Sequel.all))
}

test "bytes between two pieces of UTF-16 are found, whatever their length" {
  sequel = each("\u{feff}trois\n", "\u{feff}“ᓄᓇᕗᑦ”\n", "\u{feff}{"═".repeat(132)}\n", "trois\n")
  for size in 0..300 {
    parts = [
      utf16(:utf16_le, "\u{feff}un\n"),
      raw("{"x".repeat(size)}\r\n"),
      utf16(:utf16_le, sequel),
    ]
    expect encodings(parts) == "utf-16le 1-1, ascii 2-2, utf-16le 3-3"
  }
}

test "lines of one letter or of stars aren't taken for an Indian alphabet or symbols" {
  (wide, ending) = (utf16(:utf16_le, "\u{feff}un\n"), each("\n", "\r"))
  expect encodings([wide, raw("%E0{ending}".repeat(128))]) == "utf-16le 1-1, latin1 2-129"
  for count in [1, 2, 52] {
    expect encodings([wide, raw("****{ending}".repeat(count)), utf16(:utf16_le, "trois\n")])
      == "utf-16le 1-1, ascii 2-{count + 1}, utf-16le {count + 2}-{count + 2}"
  }
}

test "one line of bytes is found after UTF-16" (form: Wide, line: Pasted, sequel: Sequel) {
  expect_found(form, "un", [line], "\r\n", sequel)
  expect_found(form, "un", [line], "\n", :nothing)
}
