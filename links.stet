// Since the merger, a link may give a new number. A supplement turns such links into old numbers
// before it does anything else, so that the same rules apply to both kinds.

import ./dockets { Docket }
import ./numbers { OldNumber, as_new }
import ./tables { Table }

// Returns the dockets with each link to a published new number made a link to its lead.
pub fn with_old_links(published: Table, take dockets: List<Docket>) -> List<Docket> {
  for edit docket in dockets {
    docket.consolidated_with = docket.consolidated_with.map(link => old_link(published, link))
  }

  dockets
}

// Cases that share a new number count as linked, so a link to the lead reaches them all.
fn old_link(published: Table, link: OldNumber) -> OldNumber {
  merged = as_new(link, published.division) else return link
  published.entry(merged)?.lead else link
}
