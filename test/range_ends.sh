#!/bin/sh
set -e

stet build programs/test/range_ends.stet -o tmp/range_ends
tmp/range_ends
