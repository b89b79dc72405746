#!/bin/sh
# test/remainders.sh, on a code of strength 3, which is the weakest whose flips can need a search.
# It has 134 million remainders. Run it from the project's top.
set -e
stet build native/remainders.stet -o tmp/remainders
tmp/remainders 60 27
