// Since the merger, a link may give a new number. A supplement turns such links into old numbers
// before it places any case, so that the same rules apply to both kinds.

import ./dockets { Docket }
import ./numbers { OldNumber, as_new, number_given, reads_as_new }
import ./strays { StrayRule }
import ./tables { StrayLink, Table }
import ./tidying { is_tidied_link, numbers_of, tidied_links }

// Dockets whose links all give old numbers, and the stray links that were taken off them.
pub data Relinked { dockets: List<Docket>, strays: List<StrayLink> }

// Returns the dockets with all the links that count in a supplement.
pub fn current_links(published: Table, take dockets: List<Docket>) -> Relinked {
  claim result.dockets.size == (old dockets).size
  claim every at, docket in old dockets {
    result.dockets[at]
      == Docket { ..docket, consolidated_with: result.dockets[at].consolidated_with }
  }

  // A docket has the links that count and those that tidying adds, and no others.
  spec rule = StrayRule.new(published, numbers_of(old dockets))
  claim every at, docket in old dockets {
    every former: OldNumber {
      result.dockets[at].consolidated_with.has(former)
        == (is_tidied_link(docket.number, former, published, numbers_of(old dockets))
          or any link in docket.consolidated_with { leads_to(docket.number, link, former, rule) })
    }
  }

  claim every stray: StrayLink {
    result.strays.has(stray) == any docket in old dockets { rule.is_stray_on(docket, stray) }
  }

  claim if published.has_none_that_reads_as_new() {
    every docket in result.dockets { are_all_old(docket.consolidated_with, published) }
  }

  // The lemmas below need the order too.
  claim numbers_of(old dockets) returns _
    and StrayRule.new(published, numbers_of(old dockets)) returns _
  claim every at, docket in old dockets {
    links_that_count(rule, numbers_of(old dockets), docket) returns _
      and result.dockets[at].consolidated_with
        == links_that_count(rule, numbers_of(old dockets), docket)
  }

  listed = numbers_of(dockets)
  stray_rule = StrayRule.new(published, listed)
  strays = dockets.flat_map(docket => stray_rule.strays_on(docket))
  prove every stray in strays {
    any docket in dockets { stray_rule.strays_on(docket).has(stray) }
  }

  for edit docket in dockets {
    docket.consolidated_with = links_that_count(stray_rule, listed, docket)
  }

  Relinked { dockets, strays }
}

spec fn leads_to(on: OldNumber, link: OldNumber, former: OldNumber, rule: StrayRule) -> Bool {
  if number_given(link, rule.published.division) is some(to) {
    rule.published.entry(to)?.lead == former and not rule.reported.has(StrayLink { on, to })
  } else {
    link == former
  }
}

pub spec fn are_all_old(links: [OldNumber], published: Table) -> Bool {
  every link in links { not reads_as_new(link, published.division) }
}

fn links_that_count(rule: StrayRule, listed: Set<OldNumber>, docket: Docket) -> List<OldNumber> {
  old_links(rule, docket.number, docket.consolidated_with)
    + tidied_links(rule.published, listed, docket.number)
}

fn old_links(rule: StrayRule, on: OldNumber, links: [OldNumber]) -> List<OldNumber> {
  claim every former: OldNumber {
    result.has(former) == any link in links { leads_to(on, link, former, rule) }
  }

  claim if rule.published.has_none_that_reads_as_new() { are_all_old(result, rule.published) }

  links.filter_map(link => old_link(rule, on, link))
}

// Cases that share a new number count as linked, so a link to the lead reaches them all. A stray
// link reaches none.
fn old_link(rule: StrayRule, on: OldNumber, link: OldNumber) -> OldNumber? {
  to = as_new(link, rule.published.division) else return link
  if rule.is_stray(StrayLink { on, to }) { none } else { rule.published.entry(to)?.lead }
}

// If no link gives a new number, all that changes is that the links for tidied numbers are added.
pub proof fn old_links_are_left_alone(published: Table, dockets: List<Docket>) {
  require every docket in dockets { are_all_old(docket.consolidated_with, published) }
  require current_links(published, dockets) returns _

  spec current = current_links(published, dockets)
  spec rule = StrayRule.new(published, numbers_of(dockets))
  claim every at, docket in dockets {
    current.dockets[at] == Docket {
      ..docket,
      consolidated_with: docket.consolidated_with
        + tidied_links(rule.published, numbers_of(dockets), docket.number),
    }
  }

  claim current.strays.is_empty()

  prove every docket in dockets {
    old_links(rule, docket.number, docket.consolidated_with) == docket.consolidated_with
  } by {
    all_old_links_stay(rule, docket.number, docket.consolidated_with)
  }

  prove if current.strays.first() is some(stray) { current.strays.has(stray) }
}

proof fn all_old_links_stay(rule: StrayRule, on: OldNumber, links: [OldNumber]) {
  require are_all_old(links, rule.published)

  claim old_links(rule, on, links) == links

  if links.size > 0 { all_old_links_stay(rule, on, links[..links.size - 1]) }
}

// An edition is made from what `current_links` returns, and it puts the strays in order.
pub proof fn a_new_number_is_as_good_as_its_lead(
  published: Table,
  a: List<Docket>,
  b: List<Docket>,
) {
  require published.has_none_that_reads_as_new()
  require current_links(published, a) returns _ and current_links(published, b) returns _

  spec rule = StrayRule.new(published, numbers_of(a))

  require a.size == b.size
  require every at, docket in a { has_leads_for(b[at], docket, rule) }

  claim current_links(published, a).dockets == current_links(published, b).dockets
  claim every stray: StrayLink {
    current_links(published, a).strays.has(stray) == current_links(published, b).strays.has(stray)
  }

  prove identical(numbers_of(a), numbers_of(b))
  prove every at in 0..a.size {
    old_links(rule, a[at].number, a[at].consolidated_with)
        == old_links(rule, b[at].number, b[at].consolidated_with)
      and every stray: StrayLink {
        rule.is_stray_on(a[at], stray) == rule.is_stray_on(b[at], stray)
      }
  } by {
    leads_change_nothing(rule, a[at], b[at])
  }
}

proof fn leads_change_nothing(rule: StrayRule, a: Docket, b: Docket) {
  require rule.published.has_none_that_reads_as_new() and has_leads_for(b, a, rule)

  claim old_links(rule, a.number, a.consolidated_with)
    == old_links(rule, b.number, b.consolidated_with)
  claim every stray: StrayLink { rule.is_stray_on(a, stray) == rule.is_stray_on(b, stray) }

  prove every at, link in a.consolidated_with {
    old_link(rule, a.number, link) == old_link(rule, a.number, b.consolidated_with[at])
  }
}

// `other` is the same docket, but any of its unreported links to a published number may give the
// lead instead.
spec fn has_leads_for(other: Docket, docket: Docket, rule: StrayRule) -> Bool {
  other == Docket { ..docket, consolidated_with: other.consolidated_with }
    and other.consolidated_with.size == docket.consolidated_with.size
    and every at, link in docket.consolidated_with {
      other.consolidated_with[at] == link
        or leads_to(docket.number, link, other.consolidated_with[at], rule)
    }
}
