#!/bin/sh
# Buries a megabyte of zeros with the built demo, until every group has drained flat.
set -e
stet build demo/main.stet -o tmp/demo_megabyte
head -c 1048576 /dev/zero > tmp/zeros
tmp/demo_megabyte tmp/zeros --decades 18 > tmp/zeros.out
cat tmp/zeros.out
grep -q "^ 110       41      25889     733  refused: " tmp/zeros.out
grep -qx " 180        0          0  349529  refused: the message doesn't match its checksum" tmp/zeros.out
