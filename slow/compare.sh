#!/bin/sh
# test/compare.sh, on fifteen times as many pages. Run it from the project's top.
set -e
stet build native/compare.stet -o tmp/compare
tmp/compare 300
