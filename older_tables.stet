// An older table was saved before `made_from` and `stray_links` were kept. It reads back with none
// and an empty list, so it only names a stray link where that's the reason why a case waits. Those
// links count as reported, and any others that it had are forgotten. This is the only module that
// allows for such a table.

import ./tables { StrayLink, Table }

pub spec fn has_reported(table: Table, link: StrayLink) -> Bool {
  table.stray_links.has(link) or any _, reason in table.unplaced {
    reason is :stray_link(on, to) and link == StrayLink { on, to }
  }
}

// Returns the stray links that a table lists, and those that it only names in a reason.
pub fn reported_links(table: Table) -> Set<StrayLink> {
  claim every link: StrayLink { result.has(link) == has_reported(table, link) }

  var links = table.stray_links
  for _, reason in table.unplaced {
    if reason is :stray_link(on, to) { links.add(StrayLink { on, to }) }
  }

  links
}

// Returns true if a reported link is missing from the list of a table that isn't an older one.
pub fn is_wrongly_left_out(table: Table, link: StrayLink) -> Bool {
  table.made_from is not none and not table.stray_links.has(link)
}
