#!/bin/sh
# It's built first, since `stet run` doesn't optimize and would take over a minute.
set -eu
mkdir -p tmp
stet build large/mistakes.stet -o tmp/mistakes
tmp/mistakes
