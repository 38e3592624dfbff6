import ./habits { Habit }
import ./samples { encode, outline, pasted, profile_of, raw }

fn encodings(text: Str) -> Text { outline(profile_of(raw(text)).encoding) }

fn encodings_of(pieces: [(Str, Habit)]) -> Text { outline(profile_of(pasted(pieces)).encoding) }

pub const around = "Première révision à Québec\n"

test "plain ASCII is no evidence" { expect encodings("plain\ntext\n") == "" }

test "no ASCII text has a run of encoding, so none gets a vote" (bytes: List<u8>) {
  :text(profile) = samples.measure(bytes.map(byte => max(byte & 0x7f, 1))) else return
  expect profile.encoding.runs.is_empty()
}

test "a run reaches from the first line with evidence to the last" {
  expect encodings("a\nété\nb\nœuvre 漢\nc\n") == "utf-8 2-4"
  expect encodings("a\n%E9t%E9\nb\nNo%EBl") == "latin1 2-4"
}

test "one curly quote settles that a Latin-1 file is Windows-1252" {
  expect encodings("%E9t%E9\nl%92hiver\nNo%EBl\n") == "windows-1252 1-3"
}

test "pasted encodings make separate runs" {
  expect encodings("Qu%E9bec\n\nQuébec\nQu%82bec\nQu%8Ebec, premi%8Fre\n")
    == "latin1 1-1, utf-8 3-3, cp850 4-4, macintosh 5-5"
}

test "a switch has to spare more than one garbled accent" {
  (latin1, dos) = ("Premi%E8re r%E9vision\n", "publi%82\n")
  expect encodings("{latin1}{dos}") == "windows-1252 1-2"
  expect encodings("{latin1}{dos.repeat(2)}") == "latin1 1-1, cp850 2-3"
  expect encodings("{dos.repeat(2)}{latin1}") == "cp850 1-2, latin1 3-3"
  expect encodings("{latin1}{dos.repeat(2)}{latin1}") == "windows-1252 1-4"
  expect encodings("{latin1}{dos.repeat(3)}{latin1}") == "latin1 1-1, cp850 2-4, latin1 5-5"
  expect encodings("{latin1}Qu%82bec\n{latin1}") == "latin1 1-1, cp850 2-2, latin1 3-3"
}

test "an É that begins a word inside a name isn't a switch" {
  expect encodings("Premi%E8re r%E9vision\nVoir Info%C9tat\nQu%E9bec\n") == "latin1 1-3"

  // This is "tâche" from DOS, which a Mac reads as "tÉche".
  expect encodings("Premi%8Fre r%8Evision\nt%83che\nt%83che\n") == "macintosh 1-1, cp850 2-3"
}

test "two encodings in one line fit neither" {
  expect encodings("été\nété, %E9t%E9\nété\n") == "utf-8 1-1, mixed 2-2, utf-8 3-3"
  expect encodings("%EF%BB%BF%E9t%E9\n") == "mixed 1-1"
}

test "a euro sign in UTF-8 makes a mixture of a Latin-1 line" {
  expect encodings("Qu%E9bec\nCo%FBt : 5 €\n") == "latin1 1-1, mixed 2-2"
}

test "any everyday character in UTF-8 makes a mixture of a single-byte line" {
  encoding = each(Habit.latin1, :dos_850, :mac_roman)
  for character in "{samples.characters}ÿüæÊÇÔÎÂŒŸ‘–—•·‰‹›©®™§¢£€µ±¼".chars {
    expect encodings_of([("Le coût : ", encoding), ("{character}\n", :utf8)]) == "mixed 1-1"
  }
}

test "French that happens to be valid UTF-8 isn't a switch" {
  expect encodings("%AB%A0Il a\ntermin%E9%A0%BB\nCAF%C9%A0:\n") == "latin1 1-3"
  expect encodings("Qu%8Ebec, premi%8Fre\nbarre d%D5%8Etat\n") == "macintosh 1-2"
  expect encodings("%AB%A0La\nPiet%E0%A0%BB\n") == "latin1 1-2"
  fits = profile_of(raw("CAF%C9%A0:\n")).encoding.runs[0].fits
  expect fits.has(:utf8) and fits.has(:latin1)
}

test "one unusual character after a natural letter doesn't make a line UTF-8" {
  (line, encoding) = each(
    ("COMITÉ²", Habit.latin1),
    ("NESCAFÉ™", Habit.windows_1252),
    ("TOTAL PAYÉ‡", Habit.windows_1252),
  )

  expect encodings_of([(around, encoding), ("{line}\n", encoding), (around, encoding)])
    == "{encoding.title} 1-3"
}

test "UTF-8 that isn't Western is still a paste among single bytes" {
  encoding = each(Habit.latin1, :dos_850, :mac_roman)
  line = each("5 €", "a → b", "10 Ω", "Petrović", "Привет", "альбом", "Șterge", "ᓄᓇᕗᑦ", "漢")
  expect encodings_of([(around, encoding), ("{line}\n", :utf8), (around, encoding)])
    .contains(", utf-8 2-2, ")
}

test "UTF-8 that the Mac reads as a space or a symbol and one more is still a paste" {
  line = each("Gwichʼin\n", "Varakļānu\n")
  expect encodings_of([(around, :mac_roman), (line, :utf8)]) == "macintosh 1-1, utf-8 2-2"
}

test "a ruled DOS table that happens to be valid UTF-8 isn't a switch" {
  // These are ┌─┬┐, ├─┼┤, ├░░░┤ and ┬┐│.
  ruling = each("%DA%C4%C2%BF", "%C3%C4%C5%B4", "%C3%B0%B0%B0%B4", "%C2%BF%B3")
  expect encodings("Qu%82bec\n{ruling}\nQu%82bec\n") == "cp850 1-3"
}

test "a row of a DOS table whose cells are full isn't a switch" {
  // These are ║Nom║Ville║ and │été│Nom│.
  row = each("%BANom%BAVille%BA", "%B3%82t%82%B3Nom%B3")
  expect encodings("Qu%82bec\n{row}\nQu%82bec\n") == "cp850 1-3"
}

// The bytes of a frame's top, middle and bottom, each as left, line, joint and right.
table Frame | upright: u8 | rulings: [u8] {
  single    | 0xb3        | [0xda, 0xc4, 0xc2, 0xbf, 0xc3, 0xc4, 0xc5, 0xb4, 0xc0, 0xc4, 0xc1, 0xd9]
  double    | 0xba        | [0xc9, 0xcd, 0xcb, 0xbb, 0xcc, 0xcd, 0xce, 0xb9, 0xc8, 0xcd, 0xca, 0xbc]
}

table Cell | text: Str {
  empty    | ""
  letter   | "x"
  name     | "Nom"
  capitals | "PAYÉ"
  accents  | "été"
  phrase   | "à payer"
  number   | "12"
  padded   | " Québec "
}

type Row = List<Cell> where 1 <= it.size <= 4

test "a DOS table is in DOS throughout, whatever its cells hold" (frame: Frame, rows: List<Row>) {
  [top, middle, bottom] = frame.rulings.chunks(4).map(part => {
    concat([part[..1], [part[1]; 5], part[2..3], [part[1]; 5], part[3..], "\n"])
  }) else panic("a frame has three rulings")

  var bytes = concat([pasted([(each("", around), :dos_850)]), top])
  for row in rows {
    for cell in row {
      bytes.extend(concat([[frame.upright], pasted([(cell.text, :dos_850)])]))
    }

    bytes.extend(concat([[frame.upright], "\n", middle]))
  }

  expect profile_of(bytes + bottom).fits(:encoding).has(:dos_850)
}

test "UTF-8 whose bytes are DOS boxes is still a paste" {
  line = each("contrôle", "allô»", "où»", "20°", "5 m²", "»")
  expect encodings("Qu%82bec\n{line}\nQu%82bec\n") == "cp850 1-1, utf-8 2-2, cp850 3-3"
}

test "UTF-8 that DOS reads as two boxes in a word is still a paste" {
  line = each("Gwichʼin", "5 μg/L")
  expect encodings("Qu%82bec\n{line}\nQu%82bec\n") == "cp850 1-1, utf-8 2-2, cp850 3-3"
}

test "no UTF-8 character that runs into a small letter passes for a DOS ruling" {
  start = each("", "5 ", "Gwich")
  for code in 0x80..0x800 {
    character = Char.of(u32(code)) else panic("expected a character")
    if "{character}".bytes.any(byte => byte < 0xb0) { continue }
    fits = profile_of("{start}{character}in\n").fits(:encoding)
    expect fits.has(:utf8) and not fits.has(:dos_850) and not fits.has(:dos_863)
  }
}

test "a short DOS ruling after a word isn't a switch" {
  // These are ─┐ and ─┤, which are valid UTF-8.
  expect encodings("Qu%82bec\nOttawa%C4%BF\nHull  %C4%B4\nQu%82bec\n") == "cp850 1-4"
}

test "UTF-8 that isn't Western is still only UTF-8" {
  expect profile_of(each("5 €", "a → b", "Acme™", "e\u{301}te\u{301}", "漢")).encoding.runs[0].fits
    == HabitSet.of([:utf8])
}

test "overlong, surrogate and cut-off sequences aren't UTF-8" {
  runs = profile_of(raw(each("%C0%AF", "%ED%A0%80", "%F4%90%80%80", "caf%C3"))).encoding.runs
  expect runs.size == 1 and not runs[0].fits.has(:utf8)
}

test "a byte-order mark covers the UTF-8 after it" {
  expect encodings("%EF%BB%BF") == "utf-8-bom 1-1"
  expect encodings("%EF%BB%BFa\nété\n%E9t%E9\n") == "utf-8-bom 1-2, latin1 3-3"
  expect outline(profile_of(raw("%EF%BB%BF\ta\n")).indentation) == "tabs 1-1"
}

test "a byte-order mark further down is where a file was pasted on" {
  expect encodings("%EF%BB%BFa\n%EF%BB%BFb\n") == "utf-8-bom 1-1, utf-8-bom 2-2"
  expect encodings("a\nb\n%EF%BB%BFc\n") == "ascii 1-2, utf-8-bom 3-3"
}

pub type Encoding = Habit where habits.ascii_compatible.has(it) and it != :ascii

// Each of these passes for text in some wrong encoding, so it takes its neighbors to place it.
pub table Sentence | text: Str {
  english          | "See the annex."
  last_letter      | "Le rapport a été publié."
  first_letter     | "une école"
  preposition      | "Copie à la direction."
  adverb           | "Le voilà."
  cost             | "Où est le coût?"
  capital          | "Échec"
  capitals         | "RÉSUMÉ DES DÉPENSES"
  verb             | "Il doit être prêt."
  ellipsis         | "Attendez…"
  apostrophe       | "l’été"
  guillemets       | "« oui »"
  valid_utf8       | "terminé\u{a0}»"
}

// A stretch of text that clearly shows its encoding, by the sentence in its middle.
pub data Piece { encoding: Encoding, before: List<Sentence>, after: List<Sentence> }

pub fn Piece.lines(self) -> List<Str> {
  lines = @before.map(sentence => sentence.text)
    + ["Première révision à Québec"]
    + @after.map(sentence => sentence.text)
  lines.filter(line => encode(line, @encoding) is not none)
}

// Pastes lines together, and expects each one's run to have an encoding that gives its text back.
fn expect_converts_back(lines: [(Str, Habit)]) {
  written = lines.map(line => pasted([line]))
  runs = profile_of(written.join("\n")).encoding.runs
  for index, (text, _) in lines {
    run = runs.first_where(run => run.first_line <= index + 1 <= run.last_line)
    expect encode(text, run?.fits.preferred() else :ascii) == written[index]
  }
}

test "converting each run gives back the pieces that were pasted" (pieces: List<Piece>) {
  expect_converts_back(pieces.flat_map(piece => piece.lines().map(line => (line, piece.encoding))))
}

// The wrong encodings make gibberish of these, though not all make it out of place.
table Word | text: Str {
  last     | "publié"
  first    | "une école"
  second   | "Décembre"
  capitals | "DÉPENSES"
  verb     | "Il doit être là."
  cedilla  | "Français"
  control  | "le contrôle"
}

test "three lines of gibberish get a run of their own" (words: [Word; 3], has_before: Bool) {
  (outer, inner) = (each(Habit.all), each(Habit.all))
  if Encoding.of(outer) is none or Encoding.of(inner) is none { return }
  clear = [("Première révision à Québec", outer)]
  piece = words.map(word => (word.text, inner))
  expect_converts_back(if has_before { clear + piece } else { piece + clear })
  expect_converts_back(clear + piece + clear)
}

// English shows its encoding by its apostrophes and quotation marks.
table English | text: Str {
  negative    | "We don’t agree."
  contraction | "It’s late."
  possessive  | "the department’s"
  quotation   | "the “new” Minister’s plan"
}

test "three lines of English get a run of their own" (lines: [English; 3]) {
  outer = Encoding.of(each(Habit.all)) else return
  inner = each(Habit.windows_1252, :mac_roman, :utf8)
  clear: List<(Str, Habit)> = [("Première révision à Québec", outer)]
  expect_converts_back(clear + lines.map(line => (line.text, inner)) + clear)
}

// Each of these is natural in the encodings that have its characters.
table Oddity | text: Str {
  spanish    | "García, Muñoz, Bogotá"
  spanish_n  | "Muñoz"
  spanish_a  | "Sánchez, Cláudia"
  spanish_i  | "Benítez"
  spanish_s  | "Luís, Solís, París, país"
  german     | "Müller, Köln, Bär"
  initial_a  | "Änderung"
  initial_u  | "Úrsula"
  initial_z  | "Žilina"
  initial_s  | "Škoda"
  initial_e  | "Ève"
  trademark  | "Acme™"
  measures   | "5½ m², 20°"
  footnote   | "Smith‡"
  quotes     | "He said “don’t”"
  pause      | "et … puis"
  note       | "COMITÉ²"
  brand      | "NESCAFÉ™"
}

// A sentence or an oddity, some number of times in a row.
data Stanza { line: StanzaLine, count: Count }
type StanzaLine = sentence(Sentence) | oddity(Oddity) | clear
type Count = Int where 1 <= it <= 12

fn Stanza.text(self) -> Text {
  line = match @line {
    :sentence(sentence) => sentence.text
    :oddity(oddity) => oddity.text
    :clear => "Première révision à Québec"
  }

  "{line}\n".repeat(@count)
}

test "a file in one encoding has no switch" (before: List<Stanza>, after: List<Stanza>) {
  encoding = Encoding.of(each(Habit.all)) else return
  name = each("", "Voir InfoÉtat\n", "dateÉchéance\n")
  texts = before.map(stanza => stanza.text()) + [name] + after.map(stanza => stanza.text())
  bytes = texts.flat_map(text => encode(text, encoding) else [])
  expect not profile_of(bytes).encoding.is_mixed()
}
