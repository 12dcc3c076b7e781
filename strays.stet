// Decides which links to a new number are stray. Such a link is probably mistyped, so a supplement
// reports it, and joins no cases by it.

import ./dockets { Docket }
import ./numbers { NewNumber, OldNumber, as_new, number_given }
import ./older_tables { has_reported, reported_links }
import ./tables { StrayLink, Table }
import ./tidying { earlier_numbers, is_tidied_from }

// All that one supplement needs to tell a stray link from one that counts.
pub type StrayRule { pub readonly published: read Table, pub readonly reported: Set<StrayLink> }

// `listed` are the numbers of the current dockets.
pub fn StrayRule.new(published: Table, listed: Set<OldNumber>) -> StrayRule {
  from published

  claim identical(result.published, published)
  claim identical(result.reported, still_reported(published, listed))

  StrayRule { published, reported: still_reported(published, listed) }
}

pub fn StrayRule.is_stray(self, link: StrayLink) -> Bool {
  @reported.has(link) or @published.entry(link.to) is none
}

pub fn StrayRule.strays_on(self, docket: Docket) -> List<StrayLink> {
  claim every stray: StrayLink { result.has(stray) == @is_stray_on(docket, stray) }

  docket.consolidated_with.filter_map(link => {
    stray = StrayLink { on: docket.number, to: try as_new(link, @published.division) }
    if @is_stray(stray) { stray } else { none }
  })
}

pub spec fn StrayRule.is_stray_on(self, docket: Docket, stray: StrayLink) -> Bool {
  stray.on == docket.number
    and (@published.entry(stray.to) is none or @reported.has(stray))
    and any link in docket.consolidated_with { number_given(link, @published.division) == stray.to }
}

// Returns the links that the published edition reported, each also under any number that its docket
// has been tidied to. Otherwise tidying a number would make its mistyped link count.
fn still_reported(published: Table, listed: Set<OldNumber>) -> Set<StrayLink> {
  claim every link: StrayLink {
    result.has(link)
      == (has_reported(published, link)
        or (listed.has(link.on) and is_carried_over(link, published, listed)))
  }

  var reported = reported_links(published)
  if reported.all(link => listed.has(link.on)) { return reported }

  by_docket = numbers_by_docket(reported.keys())
  numbers = listed.keys()
  for at, on in numbers {
    invariant every link: StrayLink {
      reported.has(link)
        == (has_reported(published, link)
          or (numbers[..at].has(link.on) and is_carried_over(link, published, listed)))
    }

    reported.extend(carried_over(published, listed, by_docket, on))
  }

  reported
}

spec fn is_carried_over(link: StrayLink, published: Table, listed: Set<OldNumber>) -> Bool {
  any was: OldNumber {
    is_tidied_from(link.on, was, published, listed)
      and has_reported(published, StrayLink { on: was, to: link.to })
  }
}

// The new numbers that each docket has a reported link to.
type ByDocket = Map<OldNumber, List<NewNumber>>

spec fn has_link(by_docket: ByDocket, link: StrayLink) -> Bool {
  by_docket.get(link.on) is some(numbers) and numbers.has(link.to)
}

fn numbers_by_docket(links: [StrayLink]) -> ByDocket {
  claim every link: StrayLink { has_link(result, link) == links.has(link) }

  var by_docket = ByDocket()
  for at, link in links {
    invariant every done: StrayLink { has_link(by_docket, done) == links[..at].has(done) }

    by_docket.get_or_insert(link.on, []).push(link.to)
  }

  by_docket
}

fn carried_over(
  published: Table,
  listed: Set<OldNumber>,
  by_docket: ByDocket,
  on: OldNumber,
) -> List<StrayLink> {
  proved require every link: StrayLink {
    has_link(by_docket, link) == has_reported(published, link)
  }

  claim every link: StrayLink {
    result.has(link) == (link.on == on and is_carried_over(link, published, listed))
  }

  earlier = earlier_numbers(published, listed, on)
  var carried = List<StrayLink>()
  for at, was in earlier {
    invariant every link: StrayLink {
      carried.has(link)
        == (link.on == on and any done in earlier[..at] {
          has_link(by_docket, StrayLink { on: done, to: link.to })
        })
    }

    if by_docket.get(was) is some(numbers) { carried += numbers.map(to => StrayLink { on, to }) }
  }

  carried
}
