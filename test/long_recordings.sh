#!/bin/sh
set -e

stet build tests/long_recordings.stet -o tmp/long_recordings
tmp/long_recordings
