#!/bin/sh
set -e

stet build test/programs/long_recordings.stet -o tmp/long_recordings
tmp/long_recordings
