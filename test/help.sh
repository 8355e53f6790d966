#!/bin/sh
# The demo's help lists the floor. Asking for help ends the program, so this needs a real one.
set -e
stet build demo/main.stet --dev -o tmp/help
tmp/help --help | grep -e '^  --floor N '
