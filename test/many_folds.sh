#!/bin/sh
set -e

stet build test/programs/many_folds.stet -o tmp/many_folds
tmp/many_folds
