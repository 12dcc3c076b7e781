// Docket numbers from before and after the merger, and how a new one is printed and read.

import time
import unicode

// Both divisions may have printed the same text, so an old number includes its division.
pub data OldNumber { division: Text, printed: Text }

pub OldNumber is Shown {
  fn text(self) -> Text { printable("{@printed} ({@division})") }
}

// A line break or a terminal's escape in one number could make a report seem to name another.
fn printable(text: Str) -> Text {
  var shown = ""
  for c in text.chars {
    if c.is_unsafe_to_print() {
      shown.add("<U+{Int(c).hex(4).upper_ascii()}>")
    } else {
      shown.push_char(c)
    }
  }

  shown
}

// Returns a key that sorts cases by filing date, with the undated first. A tie goes by division and
// then by number, so the order that the service lists them in doesn't matter. The size comes before
// the text so that CV-9 is ahead of CV-10.
pub fn filing_order(number: OldNumber, filed: time.Date?) -> (Int, Str, Size, Str) {
  day = if filed is some(date) { date.day_number() } else { Int.min_value() }
  (day, number.division[..], number.printed.size, number.printed[..])
}

// The merged division's code, such as CEN, which begins each new number.
pub type DivisionCode = Text where it.size > 0 and it.bytes.all(c => c is 'A'..='Z' | '0'..='9')

// `first` and `second` are the divisions' names in the records service.
pub data Merger { first: Text, second: Text, merged: DivisionCode }

// A year has four digits, since 19 and 2019 would otherwise start two sequences for one year.
pub type Year = Int where 1000 <= it <= 9999
pub type CaseType = Text where it.size > 0
pub type Serial = Int where it >= 1

// A number in the merged sequence, which prints as CEN-2019-CV-00042.
pub data NewNumber { division: DivisionCode, year: Year, case_type: CaseType, serial: Serial }

pub NewNumber is Shown {
  fn text(self) -> Text { "{@division}-{@year}-{@case_type}-{@serial.zero_pad(5)}" }
}

// Returns a key that sorts one division's numbers by year, case type and serial.
pub fn NewNumber.order(self) -> (Int, Str, Int) { (@year, @case_type[..], @serial) }

// Reads a new number, with or without the zeros that pad its serial.
pub fn NewNumber.parse(text: Str) -> NewNumber? {
  (division, after_division) = text.cut('-')
  (year, after_year) = (try after_division).cut('-')
  (case_type, serial) = (try after_year).cut_last('-')  // A case type may have hyphens of its own.
  NewNumber {
    division: try DivisionCode.of(division),
    year: try Year.of(try year.bytes.parse_digits(10)),
    case_type: try CaseType.of(case_type),
    serial: try Serial.of(try (try serial).bytes.parse_digits(10)),
  }
}

// Returns the new number with this code that the text reads as, whatever division it's said to be
// in.
pub fn as_new(number: OldNumber, code: DivisionCode) -> NewNumber? {
  merged = try NewNumber.parse(plain_spelling(number.printed))
  if merged.division == code { merged } else { none }
}

pub fn looks_new(number: OldNumber, code: DivisionCode) -> Bool { as_new(number, code) is not none }

// The text is read as in `look_up`, and the link's own division plays no part.
pub spec fn number_given(link: OldNumber, code: DivisionCode) -> NewNumber? {
  merged = NewNumber.parse(plain_spelling(link.printed))
  if merged?.division == code { merged } else { none }
}

pub spec fn reads_as_new(number: OldNumber, code: DivisionCode) -> Bool {
  NewNumber.parse(plain_spelling(number.printed)) is some(merged) and merged.division == code
}

// Texts that read the same have one plain spelling. It's in capitals, with nothing invisible, and
// with space only between words. Compare numbers and case types by this alone.
pub fn plain_spelling(text: Str) -> Text {
  claim if every byte in text.trim().bytes { byte is '!'..='~' } {
    result == text.trim().upper_ascii()
  }

  claim if is_all_spaces(text) { result.is_empty() }

  // Unicode's rules would trim it too, but a proof can't follow those.
  spelling_of_trimmed(text.trim())
}

fn spelling_of_trimmed(text: Str) -> Text {
  // Nearly all text is like this, and needs none of Unicode's tables.
  if text.bytes.all(byte => byte is '!'..='~') { return text.upper_ascii() }

  visible = unicode.split_where(text, is_invisible).join("")

  // Capitals alone aren't enough: ẞ stays as it is, while ß becomes SS. Accents are put in order
  // first, since an iota below a letter folds to a letter, and would take those that follow it.
  folded = unicode.fold_full(unicode.nfd(unicode.words(visible).join(" ")))
  unicode.nfc(unicode.upper(folded))
}

// A tab or a line break is a control character too, but it separates words.
fn is_invisible(c: Char) -> Bool {
  unicode.is_default_ignorable(c) or (unicode.category(c) == :control and not c.is_space())
}

// Tabs and line breaks count as spaces.
pub spec fn is_all_spaces(text: [u8]) -> Bool {
  every byte in text { byte.is_space() }
}

pub proof fn spaces_around_are_ignored(text: Str, padded: Str, before: [u8], after: [u8]) {
  require is_all_spaces(before), is_all_spaces(after), padded.bytes == before + text.bytes + after

  claim plain_spelling(padded) == plain_spelling(text)
}

pub proof fn printed_number_reads_back(number: NewNumber) {
  claim NewNumber.parse(number.text()) == number

  spec serial = zero_padded(number.serial, 5)
  spec after_year = number.case_type.bytes + ['-'] + serial
  spec after_division = decimal(number.year) + ['-'] + after_year
  number_reads_back(number.serial, 5)
  prove number.text().bytes == number.division.bytes + ['-'] + after_division
}
