// A docket's number may be tidied between editions, as from N1 to n1. The dockets can't say whether
// it's still the same case, so a supplement goes by `is_tidied_from` alone.

import ./dockets { Docket, is_listed }
import ./numbers { OldNumber, plain_spelling }
import ./tables { Table }

pub fn numbers_of(dockets: [Docket]) -> Set<OldNumber> {
  claim every number: OldNumber { result.has(number) == is_listed(number, dockets) }

  Set.of(dockets.map(docket => docket.number))
}

// `was` is in the published edition and no longer listed, and it reads as `number` does.
pub spec fn is_tidied_from(
  number: OldNumber,
  was: OldNumber,
  published: Table,
  listed: Set<OldNumber>,
) -> Bool {
  published.has(was)
    and not listed.has(was)
    and was.division == number.division
    and plain_spelling(was.printed) == plain_spelling(number.printed)
}

// Returns the placed and reported numbers that this one was tidied from.
pub fn earlier_numbers(
  published: Table,
  listed: Set<OldNumber>,
  number: OldNumber,
) -> List<OldNumber> {
  claim every was: OldNumber {
    result.has(was) == is_tidied_from(number, was, published, listed)
  }

  alike = published.spelled_like(number) else return []
  alike.filter(was => was.division == number.division and not listed.has(was))
}

// A waiting docket counts as linked to the placed numbers that it was tidied from.
pub fn tidied_links(published: Table, listed: Set<OldNumber>, on: OldNumber) -> List<OldNumber> {
  claim every link: OldNumber {
    result.has(link) == is_tidied_link(on, link, published, listed)
  }

  if published.has_placed(on) { return [] }
  earlier_numbers(published, listed, on).filter(was => published.has_placed(was))
}

pub spec fn is_tidied_link(
  on: OldNumber,
  link: OldNumber,
  published: Table,
  listed: Set<OldNumber>,
) -> Bool {
  not published.has_placed(on)
    and published.has_placed(link)
    and is_tidied_from(on, link, published, listed)
}
