#!/bin/sh
set -e

stet build test/programs/range_ends.stet -o tmp/range_ends
tmp/range_ends
