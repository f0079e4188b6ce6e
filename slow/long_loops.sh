#!/bin/sh
# Times the present values at 360 months, which takes a few minutes. Run it from the project's top.
set -e
stet build test/long_loops.stet -o tmp/long_loops
tmp/long_loops 360
