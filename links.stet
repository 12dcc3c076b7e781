// Since the merger, a link may give a new number. A supplement turns such links into old numbers
// before it places any case, so that the same rules apply to both kinds.

import ./dockets { Docket }
import ./numbers { NewNumber, OldNumber, as_new, plain_spelling, reads_as_new }
import ./tables { StrayLink, Table }
import ./tidying { is_tidied_link, link_tidied, numbers_of, still_reported }

// Dockets whose links all give old numbers, and the stray links that were taken off them.
pub data Relinked { dockets: List<Docket>, strays: List<StrayLink> }

// Returns the dockets with all the links that count in a supplement.
pub fn current_links(published: Table, take dockets: List<Docket>) -> Relinked {
  claim result.dockets.size == (old dockets).size
  claim every at, docket in old dockets {
    result.dockets[at]
      == Docket { ..docket, consolidated_with: result.dockets[at].consolidated_with }
  }

  // A docket has the links that count and those that tidying adds, and no others.
  spec reported = still_reported(published, numbers_of(old dockets))
  claim if published.has_none_that_reads_as_new() {
    every at, docket in old dockets {
      every former: OldNumber {
        result.dockets[at].consolidated_with.has(former)
          == (is_tidied_link(docket.number, former, published, numbers_of(old dockets))
            or any link in docket.consolidated_with {
              leads_to(docket.number, link, former, published, reported)
            })
      }
    }
  }

  claim if published.has_none_that_reads_as_new() {
    every stray: StrayLink {
      result.strays.has(stray)
        == any docket in old dockets { is_stray_on(docket, stray, published, reported) }
    }
  }

  claim if published.has_none_that_reads_as_new() {
    every docket in result.dockets { are_all_old(docket.consolidated_with, published) }
  }

  listed = numbers_of(dockets)
  linked = link_tidied(published, listed, dockets)
  relink(published, still_reported(published, listed), linked)
}

// A link is stray if its number is unpublished, or if it's among the `reported`.
pub fn relink(published: Table, reported: Set<StrayLink>, take dockets: List<Docket>) -> Relinked {
  // Only links change, and none is lost or made up.
  claim result.dockets.size == (old dockets).size
  claim every at, docket in old dockets {
    is_relinked(result.dockets[at], docket, published, reported)
  }

  claim every stray: StrayLink {
    result.strays.has(stray)
      == any docket in old dockets { is_stray_on(docket, stray, published, reported) }
  }

  claim if published.has_none_that_reads_as_new() {
    every docket in result.dockets { are_all_old(docket.consolidated_with, published) }
  }

  // The proofs that compare two calls need the order too.
  claim every at, docket in old dockets {
    old_links(published, reported, docket.number, docket.consolidated_with) returns _
      and result.dockets[at].consolidated_with
        == old_links(published, reported, docket.number, docket.consolidated_with)
  }

  strays = dockets.flat_map(docket => stray_links(published, reported, docket))
  prove every stray in strays {
    any docket in dockets { stray_links(published, reported, docket).has(stray) }
  }

  for edit docket in dockets {
    docket.consolidated_with =
      old_links(published, reported, docket.number, docket.consolidated_with)
  }

  Relinked { dockets, strays }
}

pub spec fn is_relinked(
  relinked: Docket,
  docket: Docket,
  published: Table,
  reported: Set<StrayLink>,
) -> Bool {
  relinked == Docket { ..docket, consolidated_with: relinked.consolidated_with }
    and every former: OldNumber {
      relinked.consolidated_with.has(former) == any link in docket.consolidated_with {
        leads_to(docket.number, link, former, published, reported)
      }
    }
}

pub spec fn leads_to(
  on: OldNumber,
  link: OldNumber,
  former: OldNumber,
  published: Table,
  reported: Set<StrayLink>,
) -> Bool {
  if number_given(link, published) is some(to) {
    published.entry(to)?.lead == former and not reported.has(StrayLink { on, to })
  } else {
    link == former
  }
}

spec fn is_stray_on(
  docket: Docket,
  stray: StrayLink,
  published: Table,
  reported: Set<StrayLink>,
) -> Bool {
  stray.on == docket.number
    and (published.entry(stray.to) is none or reported.has(stray))
    and any link in docket.consolidated_with { number_given(link, published) == stray.to }
}

pub spec fn are_all_old(links: [OldNumber], published: Table) -> Bool {
  every link in links { not reads_as_new(link, published.division) }
}

// The text is read as in `look_up`, and the link's own division plays no part.
pub spec fn number_given(link: OldNumber, published: Table) -> NewNumber? {
  merged = NewNumber.parse(plain_spelling(link.printed))
  if merged?.division == published.division { merged } else { none }
}

fn old_links(
  published: Table,
  reported: Set<StrayLink>,
  on: OldNumber,
  links: [OldNumber],
) -> List<OldNumber> {
  claim every former: OldNumber {
    result.has(former) == any link in links { leads_to(on, link, former, published, reported) }
  }

  claim if published.has_none_that_reads_as_new() { are_all_old(result, published) }

  links.filter_map(link => old_link(published, reported, on, link))
}

// Cases that share a new number count as linked, so a link to the lead reaches them all. A stray
// link reaches none.
fn old_link(
  published: Table,
  reported: Set<StrayLink>,
  on: OldNumber,
  link: OldNumber,
) -> OldNumber? {
  to = as_new(link, published.division) else return link
  if reported.has(StrayLink { on, to }) { none } else { published.entry(to)?.lead }
}

fn stray_links(published: Table, reported: Set<StrayLink>, docket: Docket) -> List<StrayLink> {
  claim every stray: StrayLink {
    result.has(stray) == is_stray_on(docket, stray, published, reported)
  }

  docket.consolidated_with.filter_map(link => {
    stray = StrayLink { on: docket.number, to: try as_new(link, published.division) }
    if published.entry(stray.to) is none or reported.has(stray) { stray } else { none }
  })
}

pub proof fn old_links_are_left_alone(
  published: Table,
  reported: Set<StrayLink>,
  dockets: List<Docket>,
) {
  require every docket in dockets { are_all_old(docket.consolidated_with, published) }

  claim relink(published, reported, dockets).dockets == dockets
  claim relink(published, reported, dockets).strays.is_empty()

  prove every docket in dockets {
    old_links(published, reported, docket.number, docket.consolidated_with)
      == docket.consolidated_with
  } by {
    all_old_links_stay(published, reported, docket.number, docket.consolidated_with)
  }

  prove if relink(published, reported, dockets).strays.first() is some(stray) {
    relink(published, reported, dockets).strays.has(stray)
  }
}

proof fn all_old_links_stay(
  published: Table,
  reported: Set<StrayLink>,
  on: OldNumber,
  links: [OldNumber],
) {
  require are_all_old(links, published)

  claim old_links(published, reported, on, links) == links

  if links.size > 0 {
    all_old_links_stay(published, reported, on, links[..links.size - 1])
  }
}

// An edition is made from what `relink` returns, and it puts the strays in order.
pub proof fn a_new_number_is_as_good_as_its_lead(
  published: Table,
  reported: Set<StrayLink>,
  a: List<Docket>,
  b: List<Docket>,
) {
  require published.has_none_that_reads_as_new()
  require a.size == b.size
  require every at, docket in a { has_leads_for(b[at], docket, published, reported) }
  require relink(published, reported, a) returns _ and relink(published, reported, b) returns _

  claim relink(published, reported, a).dockets == relink(published, reported, b).dockets
  claim every stray: StrayLink {
    relink(published, reported, a).strays.has(stray)
      == relink(published, reported, b).strays.has(stray)
  }

  prove every at in 0..a.size {
    old_links(published, reported, a[at].number, a[at].consolidated_with)
        == old_links(published, reported, b[at].number, b[at].consolidated_with)
      and every stray: StrayLink {
        is_stray_on(a[at], stray, published, reported)
          == is_stray_on(b[at], stray, published, reported)
      }
  } by {
    leads_change_nothing(published, reported, a[at], b[at])
  }
}

proof fn leads_change_nothing(published: Table, reported: Set<StrayLink>, a: Docket, b: Docket) {
  require published.has_none_that_reads_as_new() and has_leads_for(b, a, published, reported)

  claim old_links(published, reported, a.number, a.consolidated_with)
    == old_links(published, reported, b.number, b.consolidated_with)
  claim every stray: StrayLink {
    is_stray_on(a, stray, published, reported) == is_stray_on(b, stray, published, reported)
  }

  prove every at, link in a.consolidated_with {
    old_link(published, reported, a.number, link)
      == old_link(published, reported, a.number, b.consolidated_with[at])
  }
}

// `other` is the same docket, but any of its unreported links to a published number may give the
// lead instead.
spec fn has_leads_for(
  other: Docket,
  docket: Docket,
  published: Table,
  reported: Set<StrayLink>,
) -> Bool {
  other == Docket { ..docket, consolidated_with: other.consolidated_with }
    and other.consolidated_with.size == docket.consolidated_with.size
    and every at, link in docket.consolidated_with {
      other.consolidated_with[at] == link
        or leads_to(docket.number, link, other.consolidated_with[at], published, reported)
    }
}
