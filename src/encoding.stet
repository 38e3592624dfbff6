// Works out a file's encoding from the evidence on each of its lines. A line of ASCII has none.
part proofs/encoding

import ./code_pages
import ./division { Cost, Division, has_encoding }
import ./forms { Form }
import ./habits { Habit, HabitSet }
import ./spelling { Scores }
import ./trails { Builder, Clue, Trail, accounts_for, are_on }

// The start of what was once a file of its own: a byte-order mark, or a change of form.
pub data Part { form: Form, has_mark: Bool, is_inside_line: Bool }

// What a line's marks and bytes above 0x7f show.
data Evidence {
  begins_part: Bool = false,
  is_split: Bool = false,  // A part begins in the middle of the line.
  has_utf8_mark: Bool = false,
  has_stray_byte: Bool = false,  // one that can't be UTF-8
  utf8_count: Size = 0,
  has_western_utf8: Bool = false,
  has_boxes_in_word: Bool = false,
  scores: Scores = Scores.new(),

  // The pages that read each UTF-8 sequence as a natural letter and just one more character.
  lenient_pages: HabitSet = code_pages.all,
}

// The pages that a line may be in, though it's valid UTF-8. Ordinary French can be, as "é »" is in
// Latin-1, and "d’état" on a Mac. It may have one unusual character, as "COMITÉ²" does.
fn Evidence.pages_by_accident(self) -> HabitSet {
  claim result.is_within(code_pages.all) and not result.has(:utf8_bom)
  claim every encoding: Habit {
    if code_pages.all.has(encoding) and @is_natural_in(encoding) { result.has(encoding) }
  }

  pages = @scores.with_at_most(0).union(@scores.with_at_most(1).intersection(@lenient_pages))
  if @has_boxes_in_word { pages.without(dos_pages) } else { pages }
}

// A line that can be both UTF-8 and a page's has no Western UTF-8, so its characters there are
// rare.
fn Evidence.cost_in(self, encoding: Habit) -> Cost {
  claim never panics
  claim if @is_natural_in(encoding) { result.points == 0 }

  @scores.cost_in(encoding) else Cost { rarity: @utf8_count * spelling.rare }
}

// Whether a UTF-8 sequence is a Western letter, a punctuation mark or a sign such as € or ™.
// Those are gibberish in every single-byte page, whereas other sequences turn up there by accident.
fn is_western(before: u8, sequence: [u8], after: u8) -> Bool {
  if sequence[0] is 0xc2 | 0xc3 | 0xc5 { return not is_in_ruling(before, sequence[1], after) }
  sequence[0] == 0xe2 and sequence[1] <= 0x84
}

// Those first bytes are ┬, ├ and ┼ in DOS, so a table's "─┬┐" ends in what UTF-8 reads as "¿".
fn is_in_ruling(before: u8, second: u8, after: u8) -> Bool {
  is_dos_box(second)
    and (is_dos_box(before) or is_dos_box(after))
    and not before.is_letter()
    and not after.is_letter()
}

// Whether DOS would read a UTF-8 sequence as two boxes that run into a word, as "μg" is "╬╝g".
fn are_boxes_in_word(sequence: [u8], after: u8) -> Bool {
  sequence.size == 2 and is_dos_box(sequence[0]) and is_dos_box(sequence[1]) and after is 'a'..='z'
}

fn is_dos_box(byte: u8) -> Bool { byte is 0xb0..=0xdf }

const dos_pages = HabitSet.of([:dos_850, :dos_863])

// Whether an encoding reads the character that `bytes` starts with naturally, where that isn't
// ASCII. UTF-8 does if it's valid. A page does if each byte is natural, and they aren't Western
// UTF-8 too, or in DOS two boxes in a word.
pub spec fn starts_naturally(encoding: Habit, before: u8, bytes: [u8]) -> Bool {
  require not bytes.is_empty()

  if encoding is :utf8 | :utf8_bom { return utf8_whole(bytes, 0) }
  size = if utf8_whole(bytes, 0) { utf8_width(bytes[0]) } else { 1 }
  after = bytes.get(size) else '\n'
  (size == 1 or not is_western(before, bytes[..size], after))
    and not (dos_pages.has(encoding) and are_boxes_in_word(bytes[..size], after))
    and every at in 0..size {
      spelling.is_natural(
        encoding,
        bytes.get(at - 1) else before,
        bytes[at],
        bytes.get(at + 1) else '\n',
      )
    }
}

pub type Tracker {
  trail: Builder = Builder.new(),
  line: Evidence? = none,
  part_fits: HabitSet? = none,  // what every line of the current part shows, even one of ASCII
  division: Division = Division.new(),  // the lines that aren't in `trail` yet
}
  claim are_on(@trail.runs, :encoding)
  claim every clue in @division.clues { @trail.ends_before(clue.line) }
  claim if @part_fits is some(fits) { has_encoding(fits) }

pub fn Tracker.new() -> Tracker {
  claim result.clues().is_empty() and result.ends_before(1)
  claim result.is_new()

  Tracker {}
}

// The lines so far that have evidence.
pub spec fn Tracker.clues(self) -> [Clue] { @trail.clues + @division.clues }

// Whether the current line has a mark or a byte above 0x7f, or is in a part such as UTF-16.
pub spec fn Tracker.has_evidence(self) -> Bool { @line is not none or @part_fits is not none }

pub spec fn Tracker.ends_before(self, line: Int) -> Bool {
  @trail.ends_before(line) and @division.last_line < line
}

pub fn Tracker.begin_part(edit self, part: Part) {
  claim @has_evidence()
  claim if (old self).is_new()
      and part.form is :bytes
      and part.has_mark
      and not part.is_inside_line {
    @is_natural_in(:utf8_bom, 1)
  }

  has_utf8_mark = part.form is :bytes and part.has_mark
  @line = Evidence {
    begins_part: true,
    is_split: part.is_inside_line,
    has_utf8_mark,
    utf8_count: Int(has_utf8_mark),
    has_western_utf8: has_utf8_mark,
  }

  @part_fits = match part.form {
    :bytes => if part.has_mark { none } else { habits.ascii_compatible }
    :utf16_le => HabitSet.of([:utf16_le])
    :utf16_be => HabitSet.of([:utf16_be])
  }
}

// Reads the byte above 0x7f that `bytes` starts with, along with the rest of its character if it's
// UTF-8. Returns how many bytes that took.
pub fn Tracker.read_non_ascii(edit self, before: u8, bytes: [u8]) -> Int {
  proved require bytes.first() is some(first) and first >= 0x80
  claim @has_evidence()
  claim result == if utf8_whole(bytes, 0) { utf8_width(bytes[0]) } else { 1 }
  claim every encoding: Habit {
    every number: Int {
      if (old self).is_natural_in(encoding, number) and starts_naturally(encoding, before, bytes) {
        @is_natural_in(encoding, number)
      }
    }
  }

  var line = @line else Evidence {}, size = 1
  if bytes.decode_char(0) is some((_, sequence_size)) {
    size = sequence_size
    line.utf8_count += 1
    after = bytes.get(size) else '\n'
    if is_western(before, bytes[..size], after) { line.has_western_utf8 = true }
    if are_boxes_in_word(bytes[..size], after) { line.has_boxes_in_word = true }
  } else {
    line.has_stray_byte = true
  }

  if not line.has_western_utf8 {
    for at in 0..size {
      invariant every encoding: Habit {
        if code_pages.all.has(encoding)
            and (@line else Evidence {}).scores.is_clean_in(encoding)
            and starts_naturally(encoding, before, bytes) {
          line.scores.is_clean_in(encoding)
        }
      }

      // The end of the file counts as a line break.
      line.scores.add_byte(
        bytes.get(at - 1) else before,
        bytes[at],
        bytes.get(at + 1) else '\n',
        ends_word: not (bytes.get(at + 2) else '\n').is_letter(),
      )
    }

    if size > 1 and not line.lenient_pages.is_empty() {
      natural = if size == 2 {
        spelling.with_natural_letter(before, bytes[0], bytes[1])
      } else {
        HabitSet {}
      }

      line.lenient_pages = line.lenient_pages.intersection(natural)
    }
  }

  @line = line
  size
}

pub fn Tracker.end_line(edit self, number: Int) {
  proved require @ends_before(number)
  claim @ends_before(number + 1) and (old self).clues().is_prefix_of(@clues())

  claim if (old self).has_evidence() {
    @clues().last() == Clue { line: number, fits: (old self).fits_of(old @line else Evidence {}) }
  }

  claim every encoding: Habit {
    if (old self).is_natural_in(encoding, number) { @is_natural_in(encoding, number + 1) }
  }

  if @line is none and @part_fits is none { return }
  line = @line.take() else Evidence {}
  fits = @fits_of(line)

  if line.begins_part or fits.is_empty() { @settle() }

  // The plain ASCII that a part was pasted onto gets a run too, so that the switch shows.
  if line.begins_part and number > 1 and @trail.runs.is_empty() {
    @trail.note(1, habits.ascii_compatible)
    if number > 2 { @trail.note(number - 1, habits.ascii_compatible) }
  }

  if not fits.is_empty() {
    @division.add_line(number, fits, encoding => line.cost_in(encoding))
  } else if line.begins_part {
    @trail.begin_run(number, fits)
  } else {
    @trail.note(number, fits)
  }
}

pub fn Tracker.finish(take self) -> Trail {
  claim accounts_for(result.runs, (old self).clues()) and are_on(result.runs, :encoding)
  claim every encoding: Habit {
    every number: Int {
      if (old self).is_natural_in(encoding, number) { trails.has_no_switch(result.runs) }
    }
  }

  @settle()
  @trail.finish()
}

fn Tracker.fits_of(self, line: Evidence) -> HabitSet {
  claim result.is_empty() or has_encoding(result)
  claim every encoding: Habit {
    if @expects(encoding, line) {
      result.has(encoding) and result.has(:utf8_bom) == (encoding is :utf8_bom)
    }
  }

  if line.is_split or (line.has_stray_byte and line.has_western_utf8) { return HabitSet {} }
  if line.has_stray_byte { return line.scores.plausible() }
  if line.utf8_count == 0 and @part_fits is some(fits) { return fits }

  utf8 = if line.has_utf8_mark or @division.fits.has(:utf8_bom) {
    HabitSet.of([:utf8_bom])
  } else {
    HabitSet.of([:utf8])
  }

  if line.has_western_utf8 { utf8 } else { utf8.union(line.pages_by_accident()) }
}

// Adds the lines so far to the trail, where no later line can join their runs.
fn Tracker.settle(edit self) {
  claim @clues() == (old self).clues() and @division.clues.is_empty()
  claim identical(@line, old @line) and @part_fits == old @part_fits
  claim if (old @division).clues.is_empty() { @trail.runs == old @trail.runs }
  claim every encoding: Habit {
    if (old @trail).runs.is_empty() and (old @division).is_natural_in(encoding) {
      trails.has_no_switch(@trail.runs)
    }
  }

  claim every line: Int {
    if (old self).ends_before(line) { @ends_before(line) }
  }

  clues = @division.clues
  @trail.append(replace(edit @division, Division.new()).finish(), clues)
}
