#!/bin/sh
set -e

stet build programs/test/short_packets.stet -o tmp/short_packets
tmp/short_packets
