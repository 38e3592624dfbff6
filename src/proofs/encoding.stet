part of encoding

pub spec fn Tracker.is_new(self) -> Bool {
  @clues().is_empty() and @trail.runs.is_empty() and @line is none and @part_fits is none
}

// Whether an encoding has read everything naturally, as far as somewhere in line `number`.
pub spec fn Tracker.is_natural_in(self, encoding: Habit, number: Int) -> Bool {
  has_mark = @line is some(first) and first.has_utf8_mark
  (encoding is :utf8 | :utf8_bom or code_pages.all.has(encoding))
    and @trail.runs.is_empty()
    and @part_fits is none
    and @division.is_natural_in(encoding)
    and (encoding is :utf8_bom) == (has_mark or @division.fits.has(:utf8_bom))
    and (not has_mark or (number == 1 and @division.clues.is_empty()))
    and if @line is some(line) { line.is_natural_in(encoding) }
}

spec fn Evidence.is_natural_in(self, encoding: Habit) -> Bool {
  not @is_split
    and @begins_part == @has_utf8_mark
    and if code_pages.all.has(encoding) {
      not @has_western_utf8
        and not (dos_pages.has(encoding) and @has_boxes_in_word)
        and @scores.is_clean_in(encoding)
    } else {
      not @has_stray_byte
    }
}

// Whether a finished line goes on in an encoding that has read everything naturally.
spec fn Tracker.expects(self, encoding: Habit, line: Evidence) -> Bool {
  (encoding is :utf8 | :utf8_bom or code_pages.all.has(encoding))
    and @part_fits is none
    and (encoding is :utf8_bom) == (line.has_utf8_mark or @division.fits.has(:utf8_bom))
    and line.is_natural_in(encoding)
}
