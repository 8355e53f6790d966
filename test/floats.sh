#!/bin/sh
# This tries billions of floats, which takes seconds only in an optimized build.
set -e
stet build tests/floats.stet -o tmp/floats
tmp/floats
