#!/bin/sh
# Times surveys of 25,000 rows, which takes 3.5 GB. Run it from the project's top.
set -e
stet build test/wide.stet -o tmp/wide
tmp/wide 25000
