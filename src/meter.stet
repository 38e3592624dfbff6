// Measures one file, which arrives in pieces of any size. Only a little of it is held at a time,
// however long its lines are.
part proofs/meter

import ./code_pages
import ./encoding { Part }
import ./forms { Form, has_utf8_mark_at }
import ./habits { Habit, HabitSet }
import ./indentation { Margin }
import ./profiles { Profile }
import ./spelling
import ./trails { Builder, Clue, accounts_for, are_on }

pub type Contents = text(Profile) | binary

// A file is binary if more than one character in this many is a stray control character.
const characters_per_control = 20

// Printable ASCII, which shows nothing once a line's text has begun.
const plain = ascii_set_where(byte => byte is ' '..='~')

// What has been read of the current line. `last` is its latest character, or a byte above 0x7f for
// one that isn't ASCII, and is none until its text begins. `last_visible` passes over blanks.
data Line {
  has_begun: Bool = false,
  margin: Margin = Margin {},
  last: u8? = none,
  last_visible: u8 = ' ',
}

// Whether one encoding reads a whole file naturally, with no mark after its start. This leaves out
// UTF-16.
pub spec fn reads_naturally(habit: Habit, file: [u8]) -> Bool {
  if habit is :utf8_bom {
    return has_utf8_mark_at(file, 0) and goes_on_naturally(habit, ' ', file[3..])
  }

  (habit is :utf8 or code_pages.all.has(habit))
    and not appears_at(file, [0xff, 0xfe], 0)
    and not appears_at(file, [0xfe, 0xff], 0)
    and goes_on_naturally(habit, ' ', file)
}

spec fn goes_on_naturally(habit: Habit, before: u8, rest: [u8]) -> Bool {
  (every at in 0..rest.size { rest[at] != 0 and not has_utf8_mark_at(rest, at) })
    and if habit is :utf8 | :utf8_bom {
      is_utf8(rest)
    } else {
      every at in 0..rest.size {
        rest[at] < 0x80
          or encoding.starts_naturally(habit, rest.get(at - 1) else before, rest[at..])
      }
    }
}

pub type Meter {
  unread: List<u8> = [],
  form: Form = :bytes,
  has_asian_text: Bool = false,  // In UTF-16, that can look just like pasted ASCII.
  line_number: Int = 1,
  line: Line = Line {},
  character_count: Int = 0,
  control_count: Int = 0,
  pub readonly is_binary: Bool = false,  // Once this is true, the rest of the file doesn't matter.
  encoding: encoding.Tracker = encoding.Tracker.new(),
  line_ending: Builder = Builder.new(),
  indentation: indentation.Tracker = indentation.Tracker.new(),
}
  claim @encoding.ends_before(@line_number) and @indentation.ends_before(@line_number)
  claim @line_ending.ends_before(@line_number) and are_on(@line_ending.runs, :line_ending)

pub fn Meter.new() -> Meter {
  claim every habit: Habit {
    every file: List<u8> {
      if reads_naturally(habit, file) { result.stays_natural(habit, file) }
    }
  }

  Meter {}
}

pub fn Meter.feed(edit self, piece: [u8]) {
  claim every habit: Habit {
    every later: List<u8> {
      if (old self).stays_natural(habit, piece + later) { @stays_natural(habit, later) }
    }
  }

  var bytes = replace(edit @unread, [])
  bytes.extend(piece)
  used = @scan(bytes, bytes.size - forms.lookahead)
  if not @is_binary { @unread.extend(bytes[used..]) }
}

pub fn Meter.finish(take self) -> Contents {
  claim every habit: Habit {
    if (old self).stays_natural(habit, []) and result is :text(profile) {
      trails.has_no_switch(profile.encoding.runs)
    }
  }

  bytes = replace(edit @unread, [])
  _ = @scan(bytes, bytes.size)
  if @is_binary or @has_many_controls() { return :binary }
  is_empty = @line_number == 1 and not @line.has_begun
  if @line.has_begun { @end_line(none) }
  :text(@profile(is_empty))
}

fn Meter.profile(take self, is_empty: Bool) -> Profile {
  // On each axis, the runs hold every line that showed something.
  claim accounts_for(result.encoding.runs, (old @encoding).clues())
  claim accounts_for(result.line_ending.runs, old @line_ending.clues)
  claim accounts_for(result.indentation.runs, (old @indentation).clues())
  claim every habit: Habit {
    if (old @encoding).is_natural_in(habit, old @line_number) or (old @encoding).is_new() {
      trails.has_no_switch(result.encoding.runs)
    }
  }

  Profile.new(@encoding.finish(), @line_ending.finish(), @indentation.finish(), is_empty)
}

fn Meter.has_many_controls(self) -> Bool {
  @control_count > 1 and @control_count > @character_count / characters_per_control
}

// Reads each character that begins before `end`, and returns how many bytes that took.
fn Meter.scan(edit self, bytes: [u8], end: Int) -> Int {
  proved require end <= bytes.size
  claim 0 <= result <= bytes.size and (result >= end or @is_binary) and @unread == old @unread
  claim every habit: Habit {
    every later: List<u8> {
      if (later.is_empty() or end <= bytes.size - forms.lookahead)
          and (old self).can_read(habit, bytes + later) {
        @can_read(habit, bytes[result..] + later)
      }
    }
  }

  var at = 0
  while at < end and not @is_binary {
    // A character may begin before `end` and finish after it, but never past the bytes.
    invariant 0 <= at <= bytes.size
    invariant every habit: Habit {
      every later: List<u8> {
        if (later.is_empty() or end <= bytes.size - forms.lookahead)
            and (old self).can_read(habit, bytes + later) {
          @can_read(habit, bytes[at..] + later)
        }
      }
    }

    at += @read_next(bytes[at..])
  }

  at
}

// Reads a mark, or one character or more, from the start of `bytes`. Returns how many bytes that
// took, which is 0 if it only changed the form.
fn Meter.read_next(edit self, bytes: [u8]) -> Int {
  proved require not bytes.is_empty() and not @is_binary
  claim 0 <= result <= bytes.size and @unread == old @unread
  claim every habit: Habit {
    every later: List<u8> {
      if sees_enough(bytes, later) and (old self).can_read(habit, bytes + later) {
        @can_read(habit, bytes[result..] + later)
      }
    }
  }

  is_inside_line = replace(edit @line.has_begun, true)
  is_start_of_file = @line_number == 1 and not is_inside_line

  // A PDF can be all printable, but editing its line endings would break it.
  if is_start_of_file and bytes.starts_with("%PDF-") { @is_binary = true }

  is_among_bytes = @form is :bytes and not is_start_of_file
  if bytes[0] >= 0xef and forms.marked(bytes, is_among_bytes) is some(form) {
    @begin_part(Part { form, has_mark: true, is_inside_line })
    return form.mark.size
  }

  if @unmarked_form(bytes, is_inside_line) is some(form) {
    @begin_part(Part { form, has_mark: false, is_inside_line })
    return 0
  }

  prove every habit: Habit {
    every later: List<u8> {
      if sees_enough(bytes, later) and (old self).can_read(habit, bytes + later) {
        @can_go_on(habit, bytes + later)
      }
    }
  }

  size = @read_characters(bytes) else {
    @is_binary = true
    return 0
  }

  @character_count += if @form is :bytes { size } else { size / 2 }
  size
}

// Returns the form that `bytes` seems to be in, if it isn't the current one.
fn Meter.unmarked_form(self, bytes: [u8], is_inside_line: Bool) -> Form? {
  if @form is :bytes {
    return if is_inside_line { none } else { forms.unmarked_utf16(bytes) }
  }

  if forms.is_byte_text(@form, bytes, @has_asian_text) { :bytes } else { none }
}

fn Meter.begin_part(edit self, part: Part) {
  @form = part.form
  @encoding.begin_part(part)
}

// Returns how many bytes it read, or none if they can't be text.
fn Meter.read_characters(edit self, bytes: [u8]) -> Int? {
  proved require @line.has_begun
  claim @unread == old @unread and (@line.has_begun or @line_number > 1)
  claim if result is some(used) { 0 < used <= bytes.size }
  claim every habit: Habit {
    every later: List<u8> {
      if sees_enough(bytes, later)
          and (old self).can_go_on(habit, bytes + later)
          and result is some(used) {
        @can_go_on(habit, bytes[used..] + later)
      }
    }
  }

  spec before = @line.last else ' '
  code = try @form.unit(bytes, 0)
  var size = @form.unit_size
  match code {
    0 => return none
    0x0a => @end_line(:lf)
    0x0d if @form.unit(bytes, size) == 0x0a => {
      @end_line(:crlf)
      size *= 2
    }
    0x0d => @end_line(:cr)
    0x09 if @line.last is none => @line.margin.has_tab = true
    0x20 if @line.last is none => @line.margin.spaces += 1
    0x20..=0x7e if @form is :bytes => {
      size = bytes.skip(0, plain)
      @line.last = bytes[size - 1]
      if bytes[..size].trim_end().last() is some(visible) { @line.last_visible = visible }
    }
    0x01..=0x7f => {
      if forms.is_stray_control(code) { @control_count += 1 }
      @line.last = u8(code)
      if code is not (0x09 | 0x20) { @line.last_visible = u8(code) }
    }
    else => {
      prove every habit: Habit {
        every later: List<u8> {
          if sees_enough(bytes, later) and @can_go_on(habit, bytes + later) {
            encoding.starts_naturally(habit, before, bytes)
          }
        }
      } by {
        if sees_enough(bytes, later) and @can_go_on(habit, bytes + later) {
          first_is_natural(habit, before, bytes, later)
        }
      }

      size = try @read_non_ascii(code, bytes)
      @line.last = bytes[size - 1] | 0x80
      @line.last_visible = 0x80
    }
  }

  prove if @form is :bytes { is_step(bytes, size, @line.last else ' ') }
  prove every habit: Habit {
    every later: List<u8> {
      if sees_enough(bytes, later) and (old self).can_go_on(habit, bytes + later) {
        goes_on_naturally(habit, @line.last else ' ', bytes[size..] + later)
      }
    }
  } by {
    if sees_enough(bytes, later) and (old self).can_go_on(habit, bytes + later) {
      rest_is_natural(habit, before, bytes, later, size, @line.last else ' ')
    }
  }

  size
}

fn Meter.read_non_ascii(edit self, code: Int, bytes: [u8]) -> Int? {
  proved require @form.unit(bytes, 0) == code and code >= 0x80

  if @form is :bytes { return @encoding.read_non_ascii(@line.last else ' ', bytes) }
  match code {
    0xd800..=0xdbff => return if @form.unit(bytes, 2) is some(0xdc00..=0xdfff) { 4 } else { none }
    0xdc00..=0xdfff => return none
    0x0a00..=0x0dff | 0x3000..=0xd7ff => @has_asian_text = true
    else => {}
  }

  2
}

// Only a file's last line can have no ending.
fn Meter.end_line(edit self, ending: Habit?) {
  proved require if ending is some(habit) { habit.axis is :line_ending }
  claim @line_number == old @line_number + 1 and @line == Line {}
  claim @form == old @form and @unread == old @unread and @is_binary == old @is_binary
  claim every habit: Habit {
    if (old @encoding).is_natural_in(habit, old @line_number) {
      @encoding.is_natural_in(habit, @line_number)
    }
  }

  // No line that shows something is passed over.
  claim if (old @encoding).has_evidence() { @encoding.clues().last()?.line == old @line_number }
  claim if (old @line).last is not none
      and ((old @line).margin.has_tab or (old @line).margin.spaces >= 2) {
    @indentation.clues().last()?.line == old @line_number
  }

  claim if ending is some(habit) {
    @line_ending.clues
      == old @line_ending.clues + [Clue { line: old @line_number, fits: HabitSet {}.plus(habit) }]
  }

  if ending is some(habit) { @line_ending.note(@line_number, HabitSet {}.plus(habit)) }
  if @line.last is not none {
    @indentation.add_line(@line_number, @line.margin, @line.last_visible)
  }

  @encoding.end_line(@line_number)
  @line = Line {}
  @line_number += 1
}
