#!/bin/sh
# A .stet script would be built without optimizing, so this builds the benchmark as a user would.
set -e
stet build bench/main.stet -o tmp/bench
tmp/bench
