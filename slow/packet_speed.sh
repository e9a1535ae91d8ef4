#!/bin/sh
set -e

# This compares times closely, so it needs a quiet machine, and isn't part of the gate.
stet build programs/slow/packet_speed.stet -o tmp/packet_speed
tmp/packet_speed
