#!/bin/sh
# Only an optimized build has vector instructions, which is why this isn't a .stet script.
set -e
stet build native/compare.stet -o tmp/compare
tmp/compare 20
