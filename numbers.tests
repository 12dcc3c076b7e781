fn civil(serial: Serial) -> NewNumber {
  NewNumber { division: "CEN", year: 2019, case_type: "CV", serial }
}

expect "{OldNumber { division: "North", printed: "19-CV-7" }}" == "19-CV-7 (North)"

test "a serial is padded to five digits, and can outgrow them" {
  expect "{civil(42)}" == "CEN-2019-CV-00042"
  expect "{civil(123_456)}" == "CEN-2019-CV-123456"
}

test "a serial can be typed without its padding" {
  expect NewNumber.parse("CEN-2019-CV-42") == civil(42)
}

test "a case type can have hyphens and digits" {
  number = NewNumber { ..civil(3), case_type: "CV-2" }
  expect NewNumber.parse("CEN-2019-CV-2-00003") == number
}

test "other text isn't a new number" {
  text = each(
    "",
    "CEN-2019-CV",
    "CEN-2019-CV-",
    "CEN-2019--00001",
    "-2019-CV-00001",
    "cen-2019-CV-00001",
    "CEN-19-CV-00001",
    "CEN-2019-CV-00000",
    "CEN-2019-CV-+1",
    "CEN-2019-CV-99999999999999999999",
  )

  expect NewNumber.parse(text) is none
}

test "a plain spelling is in capitals, and keeps accents, punctuation and the space between words" {
  expect plain_spelling("\t 07-cv 7/b. \n") == "07-CV 7/B."
  expect plain_spelling("é-7") == "É-7"
}

// Returns every character that has a capital or a small form.
fn cased_letters() -> List<Char> {
  ranges = unicode.property_ranges("Changes_When_Casemapped") else panic("it's one of Unicode's")
  ranges.chunks(2).list().flat_map(range => {
    List.filled_by(range[1] - range[0] + 1, at => Char(u32(range[0] + at)))
  })
}

test "every letter reads the same in capitals, in small letters and however its accents are stored" {
  accents = each("", "\u{301}", "\u{307}\u{323}", "\u{345}\u{313}")
  for letter in cased_letters() {
    text = "{letter}{accents}"
    parts = unicode.nfd(text)
    plain = plain_spelling(text)
    for form in [plain, parts, unicode.nfc(text), unicode.upper(parts), unicode.lower(parts)] {
      expect plain_spelling(form) == plain
    }
  }
}

// `look_up` relies on this to find a new number, whose case type is already plain.
test "a plain spelling is its own plain spelling" (text: Text) {
  plain = plain_spelling(text)
  expect plain_spelling(plain) == plain
}

test "a printed number reads back" (year: Year, case_type: CaseType, serial: Serial) {
  number = NewNumber { division: "D2", year, case_type, serial }
  expect NewNumber.parse("{number}") == number
}
