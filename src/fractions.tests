import ./encoding { Sentence, around }
import ./samples { encode, pasted, profile_of }

table Fraction | text: Str {
  quarter      | "¼"
  half         | "½"
  three_fourth | "¾"
}

// What may stand beside a fraction that touches no letter.
table Gap  | text: Str {
  nothing  | ""
  space    | " "
  bracket  | "("
  digit    | "8"
  unbroken | "\u{a0}"
  degree   | "°"
  quarter  | "¼"
}

// What a fraction that follows a digit may run into.
table Unit | text: Str {
  paper    | "x11"
  capitals | "PO"
  name     | "Lb"
  ordinal  | "è"
  accent   | "é"
  floors   | "étages"
}

type Measure = apart(Gap, Fraction, Gap) | after_digit(Fraction, Unit)
type Measures = List<Measure> where it.size > 0

fn Measure.text(self) -> Text {
  match self {
    :apart(before, fraction, after) => "{before.text}{fraction.text}{after.text}"
    :after_digit(fraction, unit) => "2{fraction.text}{unit.text}"
  }
}

// The bytes of a text in Latin-1 with measures in it, on one line or several.
fn with_measures(measures: Measures, sentences: [Sentence]) -> List<u8> {
  lines = [around[..around.size - 1]] + sentences.map(sentence => sentence.text)
  prose = lines.filter_map(line => encode("{line}\n", :latin1)).join("")
  prose + pasted([(measures.map(measure => measure.text()).join(each(", ", "\n")), :latin1)])
}

test "Latin-1 with a fraction fits nothing that reads it otherwise, so no region can" (
  measures: Measures,
  sentences: List<Sentence>,
) {
  bytes = concat([each("", "Collé\n"), with_measures(measures, sentences)])
  expect profile_of(bytes).encoding.runs.last()?.fits == HabitSet.of([:latin1, :windows_1252])
}

test "one character that shows ISO 8859-15 outweighs any number of fractions" (
  fractions: List<Fraction>,
) {
  sign = pasted([(each("cœur", "une œuvre", "40 €"), :latin9)])
  gap = each(" ", "\n")
  measures = pasted([(fractions.map(fraction => "{gap}2{fraction.text}").join(""), :latin1)])
  expect profile_of(pasted([(around, :latin9)]) + sign + measures).fits(:encoding)
    == HabitSet.of([:latin9])
}
