#!/bin/sh
set -e

stet build programs/test/long_recordings.stet -o tmp/long_recordings
tmp/long_recordings
