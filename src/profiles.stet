// What was measured of one text file, and which settings describe it.
import ./habits { Axis, HabitSet }
import ./trails { Trail, are_on }

pub type Profile {
  pub readonly encoding: Trail,
  pub readonly line_ending: Trail,
  pub readonly indentation: Trail,
  pub readonly is_empty: Bool,
}
  claim are_on(@encoding.runs, :encoding)
    and are_on(@line_ending.runs, :line_ending)
    and are_on(@indentation.runs, :indentation)

pub fn Profile.new(
  take encoding: Trail,
  take line_ending: Trail,
  take indentation: Trail,
  is_empty: Bool,
) -> Profile {
  proved require are_on(encoding.runs, :encoding)
    and are_on(line_ending.runs, :line_ending)
    and are_on(indentation.runs, :indentation)

  Profile { encoding, line_ending, indentation, is_empty }
}

pub fn Profile.trail(self, axis: Axis) -> read Trail {
  match axis {
    :encoding => @encoding
    :line_ending => @line_ending
    :indentation => @indentation
  }
}

// Whether the file is plain ASCII or empty, and so reads alike in every encoding that it fits.
pub fn Profile.is_plain(self) -> Bool { @encoding.runs.is_empty() }

// The habits that describe the whole file. There are none if it switches partway.
pub fn Profile.fits(self, axis: Axis) -> HabitSet {
  match @trail(axis).runs[..] {
    [] if axis is :encoding and not @is_empty => habits.ascii_compatible
    [] => HabitSet.everything()
    [run] => run.fits
    else => HabitSet {}
  }
}
