// Since the merger, a link may give a new number. A supplement turns such links into old numbers
// before it does anything else, so that the same rules apply to both kinds.

import ./dockets { Docket }
import ./numbers { NewNumber, OldNumber, as_new }
import ./tables { Table }

// A link on a docket to a new number that the published edition doesn't have.
pub data StrayLink { on: OldNumber, to: NewNumber }

// Dockets whose links all give old numbers, and the stray links that were taken off them.
pub data Relinked { dockets: List<Docket>, strays: List<StrayLink> }

pub fn relink(published: Table, take dockets: List<Docket>) -> Relinked {
  strays = dockets.flat_map(docket => stray_links(published, docket))
  for edit docket in dockets {
    docket.consolidated_with =
      docket.consolidated_with.filter_map(link => old_link(published, link))
  }

  Relinked { dockets, strays }
}

// Cases that share a new number count as linked, so a link to the lead reaches them all.
fn old_link(published: Table, link: OldNumber) -> OldNumber? {
  merged = as_new(link, published.division) else return link
  published.entry(merged)?.lead
}

fn stray_links(published: Table, docket: Docket) -> List<StrayLink> {
  docket.consolidated_with.filter_map(link => {
    to = try as_new(link, published.division)
    if published.entry(to) is none { StrayLink { on: docket.number, to } } else { none }
  })
}

// Returns a key that doesn't depend on how links are spelled, or how the service lists them.
pub fn StrayLink.order(self) -> ((Int, Str, Int), Str, Str) {
  (@to.order(), @on.division[..], @on.printed[..])
}
