#!/bin/sh
# Runs the largest sectors and tags through an optimized build.
set -e
stet build native/largest.stet -o tmp/largest
tmp/largest
