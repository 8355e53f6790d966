#!/bin/sh
# This tries billions of floats, which takes seconds only in an optimized build.
set -e
stet build bench/floats.stet -o tmp/floats
tmp/floats
