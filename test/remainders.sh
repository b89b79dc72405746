#!/bin/sh
# Each pair is a sector's size and its check bits. They're codes of strength 1 and 2 that the vector
# code covers, with the shortest and the longest codewords of their fields.
set -e
stet build native/remainders.stet -o tmp/remainders
tmp/remainders 32 9
tmp/remainders 62 9
tmp/remainders 512 13
tmp/remainders 4094 15
tmp/remainders 32 18
tmp/remainders 61 18
tmp/remainders 125 20
