#!/bin/sh
set -e

stet build tests/range_ends.stet -o tmp/range_ends
tmp/range_ends
