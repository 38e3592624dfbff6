// What was measured of one text file, and which settings describe it.
import ./habits { Axis, HabitSet }
import ./trails { Trail }

pub data Profile { encoding: Trail, line_ending: Trail, indentation: Trail, is_empty: Bool = false }

pub fn Profile.trail(self, axis: Axis) -> read Trail {
  match axis {
    :encoding => @encoding
    :line_ending => @line_ending
    :indentation => @indentation
  }
}

// The habits that describe the whole file. There are none if it switches partway.
pub fn Profile.fits(self, axis: Axis) -> HabitSet {
  match @trail(axis).runs[..] {
    [] if axis is :encoding and not @is_empty => habits.ascii_compatible
    [] => HabitSet.everything()
    [run] => run.fits
    else => HabitSet {}
  }
}
