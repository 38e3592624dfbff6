// Measures one file, which arrives in pieces of any size. Only a little of it is held at a time,
// however long its lines are.
import ./encoding
import ./habits { Habit, HabitSet }
import ./indentation { Margin }
import ./trails { Trail }

pub data Profile { encoding: Trail, line_ending: Trail, indentation: Trail }

pub type Contents = text(Profile) | binary

// No decision depends on more than this many bytes from where it's made.
const lookahead = 256

// A file is binary if more than one character in this many is a stray control character.
const characters_per_control = 20

// Printable ASCII, which shows nothing once a line's text has begun.
const plain = ascii_set_where(byte => byte is ' '..='~')

const utf8_mark: [u8] = [0xef, 0xbb, 0xbf]

// What has been read of the current line. `last` is none until its text begins.
data Line { has_begun: Bool = false, margin: Margin = Margin {}, last: u8? = none }

pub type Meter {
  unread: List<u8> = [],
  line_number: Int = 1,
  line: Line = Line {},
  character_count: Int = 0,
  control_count: Int = 0,
  pub readonly is_binary: Bool = false,  // Once this is true, the rest of the file doesn't matter.
  encoding: encoding.Tracker = encoding.Tracker.new(),
  line_ending: Trail = Trail {},
  indentation: indentation.Tracker = indentation.Tracker.new(),
}

pub fn Meter.new() -> Meter { Meter {} }

pub fn Meter.feed(edit self, piece: [u8]) {
  var bytes = replace(edit @unread, [])
  bytes.extend(piece)
  used = @scan(bytes, bytes.size - lookahead)
  if not @is_binary { @unread.extend(bytes[used..]) }
}

pub fn Meter.finish(take self) -> Contents {
  bytes = replace(edit @unread, [])
  _ = @scan(bytes, bytes.size)
  if @is_binary or @has_many_controls() { return :binary }
  @close_line()
  :text(Profile {
    encoding: @encoding.finish(),
    line_ending: @line_ending,
    indentation: @indentation.finish(),
  })
}

fn Meter.has_many_controls(self) -> Bool {
  @control_count > 1 and @control_count > @character_count / characters_per_control
}

// Reads each character that begins before `end`, and returns how many bytes that took.
fn Meter.scan(edit self, bytes: [u8], end: Int) -> Int {
  var at = 0
  while at < end and not @is_binary { at += @read_next(bytes[at..]) }
  at
}

// Reads the line's byte-order mark, if it has one, and returns its size.
fn Meter.begin_line(edit self, bytes: [u8]) -> Int {
  @line.has_begun = true

  // A PDF can be all printable, but editing its line endings would break it.
  if @line_number == 1 and bytes.starts_with("%PDF-") { @is_binary = true }
  if not bytes.starts_with(utf8_mark) { return 0 }
  @encoding.add_mark()
  utf8_mark.size
}

// Reads one character or more from the start of `bytes`, and returns how many bytes that took.
fn Meter.read_next(edit self, bytes: [u8]) -> Int {
  if not @line.has_begun { return @begin_line(bytes) }

  var size = 1
  match bytes[0] {
    0 => @is_binary = true
    '\n' => @end_line(:lf)
    '\r' if bytes.get(1) == '\n' => {
      @end_line(:crlf)
      size = 2
    }
    '\r' => @end_line(:cr)
    '\t' if @line.last is none => @line.margin.has_tab = true
    ' ' if @line.last is none => {
      size = bytes.skip(0, " ")
      @line.margin.spaces += size
    }
    ' '..='~' => {
      size = bytes.skip(0, plain)
      @line.last = bytes[size - 1]
    }
    0x80..=0xff => {
      size = @encoding.read_non_ascii(@line.last else ' ', bytes)
      @line.last = bytes[size - 1]
    }
    byte => {
      if is_stray_control(Int(byte)) { @control_count += 1 }
      @line.last = byte
    }
  }

  @character_count += size
  size
}

// Old text has bells, backspaces, page breaks, terminal escapes and DOS's end-of-file mark.
fn is_stray_control(code: Int) -> Bool { code is 0x01..=0x06 | 0x0e..=0x19 | 0x1c..=0x1f | 0x7f }

fn Meter.end_line(edit self, ending: Habit) {
  @line_ending.note(@line_number, HabitSet.of([ending]))
  @close_line()
  @line_number += 1
}

fn Meter.close_line(edit self) {
  if @line.last is some(last) { @indentation.add_line(@line_number, @line.margin, last) }
  @encoding.end_line(@line_number)
  @line = Line {}
}
