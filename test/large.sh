#!/bin/sh
# They're built first, since `stet run` doesn't optimize and would take over a minute.
set -eu
mkdir -p tmp
stet build bench/large.stet -o tmp/large
tmp/large
stet build bench/editions.stet -o tmp/editions
tmp/editions
