#!/bin/sh
set -e

stet build tests/short_packets.stet -o tmp/short_packets
tmp/short_packets
