part of meter

// Whether an encoding has read the file naturally so far, and reads what's yet to be fed that way.
pub spec fn Meter.stays_natural(self, habit: Habit, later: [u8]) -> Bool {
  @can_read(habit, @unread + later)
}

spec fn Meter.can_read(self, habit: Habit, rest: [u8]) -> Bool {
  if @is_binary { return true }
  if @line_number > 1 or @line.has_begun { return @can_go_on(habit, rest) }
  @form is :bytes and @encoding.is_new() and @line.last is none and reads_naturally(habit, rest)
}

spec fn Meter.can_go_on(self, habit: Habit, rest: [u8]) -> Bool {
  @form is :bytes
    and @encoding.is_natural_in(habit, @line_number)
    and goes_on_naturally(habit, @line.last else ' ', rest)
}

// Whether the bytes that come later can't change how the next character is read.
spec fn sees_enough(bytes: [u8], later: [u8]) -> Bool {
  later.is_empty() or bytes.size > forms.lookahead
}

// Whether the first `size` bytes are some ASCII or one character, and `last` stands for their last.
spec fn is_step(bytes: [u8], size: Int, last: u8) -> Bool {
  0 < size <= bytes.size
    and (last == bytes[size - 1] or (last == ' ' and bytes[size - 1] is '\t' | '\n' | '\r'))
    and ((every at in 0..size { bytes[at] < 0x80 })
      or not utf8_whole(bytes, 0)
      or size == utf8_width(bytes[0]))
}

proof fn first_is_natural(habit: Habit, before: u8, bytes: [u8], later: [u8]) {
  require bytes.size > 0,
    bytes[0] >= 0x80,
    sees_enough(bytes, later),
    goes_on_naturally(habit, before, bytes + later)
  claim encoding.starts_naturally(habit, before, bytes)
}

proof fn rest_is_natural(habit: Habit, before: u8, bytes: [u8], later: [u8], size: Int, last: u8) {
  require sees_enough(bytes, later),
    is_step(bytes, size, last),
    goes_on_naturally(habit, before, bytes + later)
  claim goes_on_naturally(habit, last, bytes[size..] + later)

  spec whole = bytes + later
  spec rest = bytes[size..] + later
  prove every at in 0..rest.size { rest[at] != 0 and not has_utf8_mark_at(rest, at) }
  if not rest.is_empty() and last != whole[size - 1] {
    blanks_are_alike(habit, whole[size - 1], rest)
  }
}

// The meter passes a space for whatever blank comes before a line's text.
proof fn blanks_are_alike(habit: Habit, blank: u8, bytes: [u8]) {
  require blank is '\t' | '\n' | '\r', bytes.size > 0
  claim encoding.starts_naturally(habit, blank, bytes)
    == encoding.starts_naturally(habit, ' ', bytes)

  spelling.blanks_are_alike(habit, blank, bytes[0], bytes.get(1) else '\n')
}

// The condition isn't empty: this is "l’été" in Windows-1252, DOS's "été", and "é" in UTF-8.
pub proof fn french_reads_naturally() {
  claim reads_naturally(:windows_1252, ['l', 0x92, 0xe9, 't', 0xe9, '\n'])
  claim reads_naturally(:dos_850, [0x82, 't', 0x82])
  claim reads_naturally(:utf8, [0xc3, 0xa9])
    and reads_naturally(:utf8_bom, [0xef, 0xbb, 0xbf, 0xc3, 0xa9])
}
