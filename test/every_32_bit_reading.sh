#!/bin/sh
set -e

# Only an optimized build is quick enough for this, and only it uses real vector instructions.
stet build programs/test/every_32_bit_reading.stet -o tmp/every_32_bit_reading
tmp/every_32_bit_reading
