#!/bin/sh
set -e

# Runs its program while Linux keeps marking the pages as not accessed, as it may do to any program.
# That brings out the slowdown that screening/nan_code.stet prevents. This compares times, so it
# needs a quiet machine, and isn't part of the gate.
stet build programs/slow/counting_speed.stet -o tmp/counting_speed
tmp/counting_speed &
program=$!
while sleep 0.05 && echo 1 2>/dev/null >"/proc/$program/clear_refs"; do :; done
wait "$program"
