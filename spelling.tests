// Text that reads the same on paper means the same, however the records service stored it.

import unicode
import ./renumbering { Docket, Merger, OldNumber, Records, Table }
import ./samples { civil, north, south }
import ./service { publish_first, publish_next }

with renumbering

fn table_of(dockets: [Docket]) -> Table {
  for division in ["North", "South"] { Records.add_division(division) }
  Records.load(dockets)
  renumbering.prepare(Merger { first: "North", second: "South", merged: "CEN" })
}

// North's case is filed first.
fn two_case_types(in_north: Str, in_south: Str) -> Table {
  table_of([
    Docket { ..civil(north("1"), "2019-01-10"), case_type: in_north },
    Docket { ..civil(south("1"), "2019-02-10"), case_type: in_south },
  ])
}

fn new_texts(table: Table) -> List<Text> { table.rows().map(row => row.merged.text()) }

test "a character that doesn't show starts no second sequence" {
  table = two_case_types("CV", each("CV\u{a0}", "\u{feff}CV", "C\u{ad}V", "CV\u{0}"))
  expect new_texts(table) == ["CEN-2019-CV-00001", "CEN-2019-CV-00002"]
}

test "a small or separately typed accented letter starts no second sequence" {
  table = two_case_types("NIÑEZ", each("niñez", "NIN\u{303}EZ"))
  expect new_texts(table) == ["CEN-2019-NIÑEZ-00001", "CEN-2019-NIÑEZ-00002"]
}

test "a capital sharp s starts no second sequence" {
  table = two_case_types("Bußgeld", "BU\u{1e9e}GELD")
  expect new_texts(table) == ["CEN-2019-BUSSGELD-00001", "CEN-2019-BUSSGELD-00002"]
  expect table.look_up("cen-2019-bußgeld-00002") is :found(merged)
    and table.members(merged) == [south("1")]
}

test "another form of a Greek letter starts no second sequence" {
  (a, b) = each(("\u{3f4}", "\u{3b8}"), ("\u{1f80}\u{301}", "\u{1f84}"))
  expect two_case_types(a, b).rows().map(row => row.merged.serial) == [1, 2]
}

test "a Turkish dotted capital starts its own sequence, and a dotless letter doesn't" {
  _ = publish_first()
  Records.load([
    Docket { ..civil(north("N3"), "2019-07-01"), case_type: "İŞ" },
    Docket { ..civil(south("S3"), "2019-07-02"), case_type: "iş" },
    Docket { ..civil(south("S4"), "2019-07-03"), case_type: "ış" },
  ])

  second = publish_next()
  expect second.edition == 2 and second.newly_placed() == [north("N3"), south("S3"), south("S4")]
  expect new_texts(second)[3..] == ["CEN-2019-İŞ-00001", "CEN-2019-IŞ-00001", "CEN-2019-IŞ-00002"]
}

test "an old number with a sharp s is ambiguous with its capitals" {
  numbers: List<OldNumber> = [north("Buß-7"), south("BU\u{1e9e}-7")]
  table = table_of(numbers.map(number => civil(number, "2019-01-10")))
  expect table.look_up(each(numbers).printed) == :ambiguous(numbers)
}

test "a hidden space on one division's number doesn't send its filings to the other's case" {
  numbers: List<OldNumber> = [north("CV-7"), south("CV-7\u{a0}")]
  table = table_of(numbers.map(number => civil(number, "2019-01-10")))
  expect table.look_up("CV-7") == :ambiguous(numbers)
}

test "a hidden space doesn't let an old number pass for a new one" {
  clash = south("CEN-2019-CV-00001\u{a0}")
  dockets = [civil(north("1"), "2019-01-10"), civil(clash, "2019-02-10")]
  expect table_of(dockets) fails :code_in_use(number) and number == clash
}

test "a number or a case type that shows nothing is reported" {
  table = table_of([
    civil(north("\u{ad}"), "2019-01-10"),
    Docket { ..civil(south("1"), "2019-01-10"), case_type: "\u{ad}" },
  ])

  expect table.unplaced.values() == [:faulty(:blank_number), :faulty(:no_case_type)]
}

// Each glyph, with ways to store it.
table Glyph | shown: Str | small: Str | in_parts: Str {
  c         | "C"        | "c"        | "C"
  e         | "E"        | "e"        | "E"
  e_acute   | "É"        | "é"        | "e\u{301}"
  n_tilde   | "Ñ"        | "ñ"        | "N\u{303}"
  de        | "Д"        | "д"        | "Д"
  zero      | "0"        | "0"        | "0"
  seven     | "7"        | "7"        | "7"
  hyphen    | "-"        | "-"        | "-"
  slash     | "/"        | "/"        | "/"
}

type Form = shown | small | in_parts

// One of the characters that Unicode gives some property.
data Pick { range: u8, offset: u16 }

// A glyph, and what's stored before it.
data Stroke { spaces: [Pick?; 2], hidden: Pick?, glyph: Glyph, form: Form }

data Writing { strokes: List<Stroke>, last_space: Pick?, last_hidden: Pick? }
  where not strokes.is_empty()

fn picked(property: Str, choice: Pick?) -> Text {
  pick = choice else return ""
  ranges = unicode.property_ranges(property) else panic("it's one of Unicode's properties")
  at = 2 * (Int(pick.range) % (ranges.size / 2))
  "{Char(u32(ranges[at] + Int(pick.offset) % (ranges[at + 1] - ranges[at] + 1)))}"
}

fn unseen(spaces: [Pick?], hidden: Pick?) -> Text {
  spaces.map(space => picked("White_Space", space)).join("")
    + picked("Default_Ignorable_Code_Point", hidden)
}

fn stored(writing: Writing) -> Text {
  var text = ""
  for stroke in writing.strokes {
    text.add(unseen(stroke.spaces, stroke.hidden))
    text.add(match stroke.form {
      :shown => stroke.glyph.shown
      :small => stroke.glyph.small
      :in_parts => stroke.glyph.in_parts
    })
  }

  text + unseen([writing.last_space], writing.last_hidden)
}

// What a clerk would type after reading it.
fn typed(writing: Writing) -> Text {
  var text = ""
  for at, stroke in writing.strokes {
    if at > 0 and stroke.spaces.any(space => space is not none) { text.add(" ") }
    text.add(stroke.glyph.shown)
  }

  text
}

test "a case type is numbered as it reads" (writing: Writing) {
  case_type = typed(writing)
  table = two_case_types(case_type, stored(writing))
  expect new_texts(table) == ["CEN-2019-{case_type}-00001", "CEN-2019-{case_type}-00002"]
}

test "two numbers are ambiguous just if they read the same" (a: Writing, other: Writing?) {
  b = other else a
  numbers: List<OldNumber> = [north(typed(a)), south(stored(b))]
  table = table_of(numbers.map(number => civil(number, "2019-01-10")))
  answer = table.look_up(each(typed(b), stored(b)))
  if typed(a) == typed(b) {
    expect answer == :ambiguous(numbers)
  } else {
    expect answer is :found(merged) and table.resolve(:former(numbers[1])) == merged
  }
}

test "an old number that reads as a new one is refused" (case_type: Writing, end: Pick?) {
  clash = south("cen-2019-{stored(case_type)}-1{unseen([end], end)}")
  expect table_of([civil(clash, "2019-01-10")]) fails :code_in_use(number) and number == clash
}

test "text with no glyph is blank" (spaces: [Pick?; 2], hidden: Pick?) {
  blank = unseen(spaces, hidden)
  table = table_of([
    civil(north(blank), "2019-01-10"),
    Docket { ..civil(south("1"), "2019-01-10"), case_type: blank },
  ])

  expect table.unplaced.values() == [:faulty(:blank_number), :faulty(:no_case_type)]
}
