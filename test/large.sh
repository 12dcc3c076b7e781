#!/bin/sh
# They're built first, since `stet run` doesn't optimize and would take over a minute.
set -eu
mkdir -p tmp
stet build large/first_edition.stet -o tmp/first_edition
tmp/first_edition
stet build large/supplements.stet -o tmp/supplements
tmp/supplements
