#!/bin/sh
# Only `prepare` may make a table, or an importer could publish one that isn't from both dockets.
set -eu
mkdir -p tmp
trap 'rm -f tmp/misuse.stet' EXIT

checks() {
  printf 'import renumbering { Table }\n\npub fn attempt(edit table: Table) { %s }\n' "$1" \
    > tmp/misuse.stet
  stet check tmp/misuse.stet
}

# This shows that the others are refused for what they do, and not for how they're set up.
checks 'table = renumbering.prepare(renumbering.Merger { first: "A", second: "B", merged: "C" })'

is_refused() { checks "$2" 2>&1 | grep -q "error: $1" || { echo "not refused: $2"; exit 1; }; }

is_refused not-public 'table = Table.empty(renumbering.Merger { first: "A", second: "B", merged: "C" })'
is_refused private-field 'table = Table { division: "CEN", former_divisions: ("A", "B") }'
is_refused private-field 'table.division = "CEN"'
is_refused private-field 'table.edition = 2'
is_refused private-field 'table.made_from = none'
is_refused private-field 'table.stray_links.clear()'
is_refused private-field 'table.unplaced.clear()'
