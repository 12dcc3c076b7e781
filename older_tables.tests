// Tables that were saved before `made_from` and `stray_links` were kept.

import ./renumbering { Docket, Records, SavedTable, prepare_supplement, publish, read_back }
import ./samples { civil, cv, first_dockets, link_to, north, older_form }
import ./service { latest_saved, publish_first, publish_mistyped_link, publish_next, relist }

with renumbering

// This provider starts with a table in hand.
type OlderRecords { latest: SavedTable, dockets: List<Docket> }

OlderRecords is Records {
  fn read_dockets(self, division: Str) -> Records.read_dockets {
    :found(@dockets.filter(docket => docket.number.division == division))
  }

  fn read_table(self, _division: Str) -> Records.read_table { :found(@latest) }

  fn write_table(edit self, table: SavedTable) -> Records.write_table {
    if @latest != table and not table.follows(@latest) { return :has_other_table }
    @latest = table
    :saved
  }
}

test "an older table can be added to, and a link that it only named in a reason doesn't count" {
  second = publish_mistyped_link()
  latest = older_form(latest_saved())
  expect not latest.follows(none)

  dockets = first_dockets() + [civil(north("N3"), "2019-07-01", [link_to(cv(3))])]
  with Records = OlderRecords { latest, dockets } {
    publish(read_back("CEN"))
    third = publish_next()
    expect third.edition == 3 and third.rows() == second.rows()
    expect third.report() == second.report()
  }
}

test "a link that an older table never reported counts if its number is already published" {
  _ = publish_first()
  relist(civil(north("N1"), "2019-03-01", [link_to(cv(3))]))
  Records.load([civil(north("N4"), "2019-07-02")])
  expect publish_next().conflicts.is_empty()

  Records.read_table.answer_next(:found(older_form(latest_saved())))
  expect prepare_supplement("CEN").conflicts == [[cv(1), cv(3)]]
}
