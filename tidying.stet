// A docket's number may be tidied between editions, as from N1 to n1. The dockets can't say whether
// it's still the same case, so a supplement goes by `is_tidied_from` alone.

import ./dockets { Docket, is_listed }
import ./numbers { NewNumber, OldNumber, plain_spelling }
import ./older_tables { has_reported, reported_links }
import ./tables { StrayLink, Table }

pub fn numbers_of(dockets: [Docket]) -> Set<OldNumber> {
  claim every number: OldNumber { result.has(number) == is_listed(number, dockets) }

  Set.of(dockets.map(docket => docket.number))
}

// `was` is in the published edition and no longer listed, and it reads as `number` does.
pub spec fn is_tidied_from(
  number: OldNumber,
  was: OldNumber,
  published: Table,
  listed: Set<OldNumber>,
) -> Bool {
  published.has(was)
    and not listed.has(was)
    and was.division == number.division
    and plain_spelling(was.printed) == plain_spelling(number.printed)
}

fn earlier_numbers(published: Table, listed: Set<OldNumber>, number: OldNumber) -> List<OldNumber> {
  claim every was: OldNumber {
    result.has(was) == is_tidied_from(number, was, published, listed)
  }

  alike = published.spelled_like(number) else return []
  alike.filter(was => was.division == number.division and not listed.has(was))
}

// Links each waiting docket to the placed numbers that it was tidied from.
pub fn link_tidied(
  published: Table,
  listed: Set<OldNumber>,
  take dockets: List<Docket>,
) -> List<Docket> {
  claim result.size == (old dockets).size
  claim every at, docket in old dockets { has_tidied_links(result[at], docket, published, listed) }

  for edit docket in dockets {
    if not published.has_placed(docket.number) {
      earlier = earlier_numbers(published, listed, docket.number)
      docket.consolidated_with += earlier.filter(was => published.has_placed(was))
    }
  }

  dockets
}

pub spec fn has_tidied_links(
  linked: Docket,
  docket: Docket,
  published: Table,
  listed: Set<OldNumber>,
) -> Bool {
  linked == Docket { ..docket, consolidated_with: linked.consolidated_with }
    and every link: OldNumber {
      linked.consolidated_with.has(link)
        == (docket.consolidated_with.has(link)
          or is_tidied_link(docket.number, link, published, listed))
    }
}

pub spec fn is_tidied_link(
  on: OldNumber,
  link: OldNumber,
  published: Table,
  listed: Set<OldNumber>,
) -> Bool {
  not published.has_placed(on)
    and published.has_placed(link)
    and is_tidied_from(on, link, published, listed)
}

// Returns the links that the published edition reported, each also under any number that its docket
// has been tidied to. Otherwise tidying a number would make its mistyped link count.
pub fn still_reported(published: Table, listed: Set<OldNumber>) -> Set<StrayLink> {
  claim every link: StrayLink {
    result.has(link)
      == (has_reported(published, link)
        or (listed.has(link.on) and is_carried_over(link, published, listed)))
  }

  var reported = reported_links(published)
  if reported.all(link => listed.has(link.on)) { return reported }

  by_docket = numbers_by_docket(reported.keys())
  numbers = listed.keys()
  for at, on in numbers {
    invariant every link: StrayLink {
      reported.has(link)
        == (has_reported(published, link)
          or (numbers[..at].has(link.on) and is_carried_over(link, published, listed)))
    }

    reported.extend(carried_over(published, listed, by_docket, on))
  }

  reported
}

spec fn is_carried_over(link: StrayLink, published: Table, listed: Set<OldNumber>) -> Bool {
  any was: OldNumber {
    is_tidied_from(link.on, was, published, listed)
      and has_reported(published, StrayLink { on: was, to: link.to })
  }
}

// The new numbers that each docket has a reported link to.
type ByDocket = Map<OldNumber, List<NewNumber>>

spec fn has_link(by_docket: ByDocket, link: StrayLink) -> Bool {
  by_docket.get(link.on) is some(numbers) and numbers.has(link.to)
}

fn numbers_by_docket(links: [StrayLink]) -> ByDocket {
  claim every link: StrayLink { has_link(result, link) == links.has(link) }

  var by_docket = ByDocket()
  for at, link in links {
    invariant every done: StrayLink { has_link(by_docket, done) == links[..at].has(done) }

    by_docket.get_or_insert(link.on, []).push(link.to)
  }

  by_docket
}

fn carried_over(
  published: Table,
  listed: Set<OldNumber>,
  by_docket: ByDocket,
  on: OldNumber,
) -> List<StrayLink> {
  proved require every link: StrayLink {
    has_link(by_docket, link) == has_reported(published, link)
  }

  claim every link: StrayLink {
    result.has(link) == (link.on == on and is_carried_over(link, published, listed))
  }

  earlier = earlier_numbers(published, listed, on)
  var carried = List<StrayLink>()
  for at, was in earlier {
    invariant every link: StrayLink {
      carried.has(link)
        == (link.on == on and any done in earlier[..at] {
          has_link(by_docket, StrayLink { on: done, to: link.to })
        })
    }

    if by_docket.get(was) is some(numbers) { carried += numbers.map(to => StrayLink { on, to }) }
  }

  carried
}
