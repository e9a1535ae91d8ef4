#!/bin/sh
set -e

stet build test/programs/short_packets.stet -o tmp/short_packets
tmp/short_packets
