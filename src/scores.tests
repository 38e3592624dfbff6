import ./division { Division }
import ./samples { raw }

fn scores_of(bytes: [u8]) -> Scores {
  var scores = Scores.new()
  for at, byte in bytes {
    if byte >= 0x80 {
      ends_word = not (bytes.get(at + 2) else ' ').is_letter()
      scores.add_byte(bytes.get(at - 1) else ' ', byte, bytes.get(at + 1) else ' ', ends_word)
    }
  }

  scores
}

fn likeliest_pages(bytes: [u8]) -> HabitSet {
  scores = scores_of(bytes)
  var line = Division.new()
  line.add_line(1, scores.plausible(), page => scores.cost_in(page) else panic("expected a page"))
  line.finish()[0].fits
}

fn likeliest(text: Str) -> List<Habit> {
  fits = likeliest_pages(raw(text))
  Habit.all.filter(habit => fits.has(habit))
}

test "pages that read the bytes alike all fit" {
  // Le ministère a été créé
  expect likeliest("Le minist%E8re a %E9t%E9 cr%E9%E9") == [:latin1, :windows_1252, :latin9]

  // Le ministère a été créé
  expect likeliest("Le minist%8Are a %82t%82 cr%82%82") == [:dos_850, :dos_863]
}

test "each page is known by what only it reads naturally" {
  // l’été
  expect likeliest("l%92%E9t%E9") == [:windows_1252]

  // au cœur du Québec
  expect likeliest("au c%BDur du Qu%E9bec") == [:latin9]

  // À Montréal, PREMIÈRE
  expect likeliest("%B7 Montr%82al, PREMI%D4RE") == [:dos_850]

  // À Montréal, PREMIÈRE
  expect likeliest("%8E Montr%82al, PREMI%91RE") == [:dos_863]

  // Le ministère a été créé
  expect likeliest("Le minist%8Fre a %8Et%8E cr%8E%8E") == [:mac_roman]

  // une école
  expect likeliest("une %8Ecole") == [:mac_roman]
}

test "English punctuation, foreign names and ruled tables keep their own page" {
  // He said “don’t”
  expect likeliest("He said %93don%92t%94") == [:windows_1252]

  // García, Muñoz
  expect likeliest("Garc%EDa, Mu%F1oz") == [:latin1, :windows_1252, :latin9]

  // ┌────┐
  expect likeliest("%DA%C4%C4%C4%C4%BF") == [:dos_850, :dos_863]
}

test "a lone symbol isn't taken for another page's letter" {
  expect likeliest(each("1%BD in.", "%B7 item", "2 %D7 4", "%CEle", "%A35")).has(:latin1)
}

test "some page is plausible for any bytes" (bytes: List<u8>) {
  expect not likeliest_pages(bytes).is_empty()
}
