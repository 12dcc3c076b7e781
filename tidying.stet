// A docket's number may be tidied between editions, as from N1 to n1. The dockets can't say whether
// it's still the same case, so a supplement goes by `is_tidied_from` alone.

import ./dockets { Docket }
import ./numbers { OldNumber, plain_spelling }
import ./tables { StrayLink, Table }

// `was` is in the published edition and no longer listed, and it reads as `number` does.
pub spec fn is_tidied_from(
  number: OldNumber,
  was: OldNumber,
  published: Table,
  listed: Set<OldNumber>,
) -> Bool {
  published.has(was)
    and not listed.has(was)
    and was.division == number.division
    and plain_spelling(was.printed) == plain_spelling(number.printed)
}

fn earlier_numbers(published: Table, listed: Set<OldNumber>, number: OldNumber) -> List<OldNumber> {
  claim every was: OldNumber {
    result.has(was) == is_tidied_from(number, was, published, listed)
  }

  alike = published.spelled_like(number) else return []
  alike.filter(was => was.division == number.division and not listed.has(was))
}

// Links each waiting docket to the placed numbers that it was tidied from.
pub fn link_tidied(
  published: Table,
  listed: Set<OldNumber>,
  take dockets: List<Docket>,
) -> List<Docket> {
  claim result.size == (old dockets).size
  claim every at, docket in old dockets { has_tidied_links(result[at], docket, published, listed) }

  for edit docket in dockets {
    if not published.has_placed(docket.number) {
      earlier = earlier_numbers(published, listed, docket.number)
      docket.consolidated_with += earlier.filter(was => published.has_placed(was))
    }
  }

  dockets
}

pub spec fn has_tidied_links(
  linked: Docket,
  docket: Docket,
  published: Table,
  listed: Set<OldNumber>,
) -> Bool {
  linked == Docket { ..docket, consolidated_with: linked.consolidated_with }
    and every link: OldNumber {
      linked.consolidated_with.has(link)
        == (docket.consolidated_with.has(link)
          or (not published.has_placed(docket.number)
            and published.has_placed(link)
            and is_tidied_from(docket.number, link, published, listed)))
    }
}

// Returns the links that the published edition reported, each also under any number that its docket
// has been tidied to. Otherwise tidying a number would make its mistyped link count.
pub fn still_reported(published: Table, listed: Set<OldNumber>) -> Set<StrayLink> {
  claim every link in published.stray_links { result.has(link) }

  var reported = published.reported_links()
  on_unlisted = reported.keys().filter(link => not listed.has(link.on)).group_by(link => link.on)
  if on_unlisted.is_empty() { return reported }

  for on in listed {
    for was in earlier_numbers(published, listed, on) {
      links = on_unlisted.get(was) else continue
      for link in links { reported.add(StrayLink { on, to: link.to }) }
    }
  }

  reported
}
