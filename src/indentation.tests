import ./forms { Form }
import ./samples { outline, profile_of, utf16 }

fn indents(text: Str) -> Text { outline(profile_of(text).indentation) }

// Returns two lines for each block, of which the second is indented.
fn blocks(margin: Str, count: Int) -> Text { "if a:\n{margin}b\n".repeat(count) }

test "blank lines and single spaces show nothing" {
  expect indents("a\n\t\n    \n/*\n * b\n */\n\t") == ""
}

test "a margin with a tab is tabs, whatever aligns the rest" {
  expect indents("a\n\tb\n\t  c\n  \td") == "tabs 2-4"
}

test "the width is the step between levels" {
  width = each(2..=8)
  margin = " ".repeat(width)
  expect indents("a\n{margin}b\n\n{margin}{margin}c\n") == "{width} spaces 2-4"
}

test "spaces with no step fit every width" {
  expect profile_of("call(a,\n     b)\n").indentation.runs[0].fits == any_spaces
  expect indents("{" ".repeat(30)}Title\n") == "spaces 1-1"
}

test "equally common steps both fit" {
  runs = profile_of(blocks("  ", 1) + blocks("    ", 1)).indentation.runs
  expect runs.map(run => run.fits) == [HabitSet.of([:spaces_2, :spaces_4])]
}

test "tabs and spaces make separate runs" {
  expect indents(blocks("\t", 2) + blocks("    ", 2) + blocks("\t", 1))
    == "tabs 2-4, 4 spaces 6-8, tabs 10-10"
}

test "a new width is a switch once it's established, and not before" {
  expect indents(blocks("  ", 3) + blocks("    ", 2)) == "2 spaces 2-10"
  expect indents(blocks("  ", 3) + blocks("    ", 3)) == "2 spaces 2-6, 4 spaces 8-12"
  expect indents(blocks("    ", 3) + blocks("  ", 9) + blocks("    ", 3))
    == "4 spaces 2-6, 2 spaces 8-24, 4 spaces 26-30"
}

test "ragged margins have no width, and no switch of it" {
  ragged = blocks("  ", 3) + blocks("     ", 2) + blocks("   ", 3) + blocks("      ", 2)
  expect indents(ragged) == "spaces 2-20"
}

test "one step among many wider ones doesn't make a width" {
  expect indents(blocks(" ".repeat(12), 20) + blocks("   ", 1)) == "spaces 2-42"
}

test "wide steps count against the side of a switch that they're on" {
  (four, wide) = (blocks("    ", 1), blocks(" ".repeat(12), 2))
  expect indents(blocks("  ", 3) + four + wide + four.repeat(5)) == "2 spaces 2-6, 4 spaces 8-22"
}

test "a list inside a block doesn't switch the width" {
  list = "    item:\n      detail\n".repeat(4)
  expect indents(blocks("    ", 6) + list + blocks("    ", 6)) == "4 spaces 2-32"
}

test "continued lines don't switch the width" {
  expect indents(blocks("  ", 3) + "a = f(\n    b)\n".repeat(5)) == "2 spaces 2-16"
}

test "a line is continued though it ends in a blank" {
  expect indents("call(a, \n     b)\n") == "spaces 2-2"
}

table Block | margin: Str {
  tab       | "\t"
  two       | "  "
  four      | "    "
  flush     | ""
}

test "each indented line is in one run, which has its style" (stretches: List<(Block, u8)>) {
  text = stretches.map(((block, count)) => blocks(block.margin, Int(count) % 5)).join("")
  runs = profile_of(text).indentation.runs
  for index, line in text.lines() {
    if line.trim_start() == line { continue }
    around = runs.filter(run => run.first_line <= index + 1 <= run.last_line)
    expect around.size == 1 and not around[0].fits.is_empty()
    expect around[0].fits.has(:tabs) == line.starts_with("\t")
  }
}

table Words | text: Str {
  plain     | "a = b"
  comma     | "f(a,"
  accent    | "café"
  nothing   | ""
}

table Blanks | text: Str {
  nothing    | ""
  space      | " "
  tab        | "\t"
  both       | "\t  "
}

test "blanks at the ends of lines change no indentation" (
  lines: List<(Block, Words, Blanks)>,
  form: Form,
) {
  var trimmed = "", untrimmed = ""
  for (block, words, blanks) in lines {
    trimmed.add("{block.margin}{words.text}\n")
    untrimmed.add("{block.margin}{words.text}{blanks.text}\n")
  }

  bytes = if form is :bytes { copy untrimmed.bytes } else { utf16(form, "\u{feff}{untrimmed}") }
  expect profile_of(bytes).indentation == profile_of(trimmed).indentation
}

type Step = Int where 1 <= it <= 12

test "a file's width is one that half of its steps have" (steps: List<Step>) {
  // These steps aren't from the left edge, so they can't switch the width.
  fits = profile_of("f(\n" + steps.map(step => "  a\n  {" ".repeat(step)}b\n").join(""))
    .fits(:indentation)
  common =
    [2, 3, 4, 5, 6, 7, 8].filter(width => 2 * steps.count(step => step == width) >= steps.size)
  for index, habit in widths {
    expect fits.has(habit) == (common.is_empty() or common.has(index + 2))
  }
}
