#!/bin/sh
# This takes about a minute, so the gate doesn't run it. Run it from the project's top.
set -e
stet build slow/settled/main.stet -o tmp/settled
tmp/settled
