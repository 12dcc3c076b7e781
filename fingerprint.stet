// The fingerprint of a saved table, by which a supplement names the table that it was made from.

part of saving

// Returns 64 hex digits that tell this table from any other, whatever order its lists are in. A
// service may store them, so they must never change for a given table.
pub fn SavedTable.fingerprint(self) -> Text {
  (first, second) = @former_divisions
  var lines: List<Text> = [
    "table {@division} {@edition} {if @made_from is some(text) { sized(text) } else { "none" }}",
    "counts {@row_count} {@unplaced_count} {@stray_link_count} {@numbers_in_conflict}",
    "division {sized(first)}",
    "division {sized(second)}",
  ]

  for row in @rows {
    Row { former, merged, is_lead, filed, edition } = row
    lines.push("row {old_key(former)} {new_key(merged)} {is_lead} {filed.day_number()} {edition}")
  }

  for row in @unplaced {
    day = if row.filed is some(date) { "{date.day_number()}" } else { "none" }
    lines.push("unplaced {old_key(row.former)} {day} {reason_key(row.reason)}")
  }

  for link in @stray_links { lines.push("stray {old_key(link.on)} {new_key(link.to)}") }
  for numbers in @conflicts {
    lines.push("conflict {numbers.map(new_key).sorted().join(" ")}")
  }

  lines.sort()
  var hash = sha256.Sha256.new()
  for line in lines { hash.add(sized(line)) }

  codec.hex(hash.digest())
}

// With its size in front, no text can pass for the end of one field and the start of the next.
fn sized(text: Str) -> Text { "{text.size}:{text}" }

fn old_key(number: OldNumber) -> Text { "{sized(number.division)} {sized(number.printed)}" }

fn new_key(number: NewNumber) -> Text { sized(number.text()) }

fn reason_key(reason: SavedReason) -> Text {
  match reason {
    :faulty(fault) => "faulty {fault.name}"
    :consolidated_with(other) => "with {old_key(other)}"
    :stray_link(on, to) => "stray {old_key(on)} {new_key(to)}"
    :in_conflict(first) => "conflict {new_key(first)}"
  }
}
