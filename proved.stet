// Lemmas on what a supplement does with links, from the dockets as they were listed.

import ./dockets { Docket }
import ./links { Relinked, current_links }
import ./numbers { OldNumber, number_given }
import ./older_tables { has_reported }
import ./supplement { is_newly_placed, next_edition }
import ./tables { StrayLink, Table }
import ./tidying { is_tidied_from, numbers_of }

// A case that's placed with a link to a new number gets that number, which was already in print. A
// link that's unpublished or was reported is reported, and keeps its own case waiting.
pub proof fn a_case_gets_the_number_that_its_link_gives(
  published: Table,
  listed: List<Docket>,
  current: Relinked,
  table: Table,
  docket: Docket,
  link: OldNumber,
) {
  require published.has_none_that_reads_as_new()
  require listed.has(docket) and docket.consolidated_with.has(link)

  require current_links(published, listed) returns _ and current == current_links(published, listed)
  require next_edition(published, current.dockets, current.strays) returns _
  require identical(table, next_edition(published, current.dockets, current.strays))

  claim if number_given(link, published.division) is some(merged)
      and is_newly_placed(docket.number, table, published) {
    published.entry(merged) is not none and table.resolve(:former(docket.number)) == merged
  }

  claim if number_given(link, published.division) is some(to) {
    stray = StrayLink { on: docket.number, to }
    if published.entry(to) is none or has_reported(published, stray) {
      table.stray_links.has(stray) and not is_newly_placed(docket.number, table, published)
    }
  }

  if number_given(link, published.division) is some(merged) and listed.find(docket) is some(at) {
    if not current.strays.has(StrayLink { on: docket.number, to: merged }) {
      prove published.entry(merged) is some(entry)
        and current.dockets[at].consolidated_with.has(entry.lead)
        and table.resolve(:former(entry.lead)) == merged
    }
  }
}

// Tidying a placed case's number never gives it a second new number.
pub proof fn a_tidied_case_keeps_its_number(
  published: Table,
  listed: List<Docket>,
  current: Relinked,
  table: Table,
  docket: Docket,
  was: OldNumber,
) {
  require published.has_none_that_reads_as_new() and published.has_placed(was)
  require listed.has(docket) and is_tidied_from(docket.number, was, published, numbers_of(listed))

  require current_links(published, listed) returns _ and current == current_links(published, listed)
  require next_edition(published, current.dockets, current.strays) returns _
  require identical(table, next_edition(published, current.dockets, current.strays))

  claim if is_newly_placed(docket.number, table, published) {
    table.resolve(:former(docket.number)) == published.resolve(:former(was))
  }

  if listed.find(docket) is some(at) and not published.has_placed(docket.number) {
    prove current.dockets[at].consolidated_with.has(was)
  }
}
