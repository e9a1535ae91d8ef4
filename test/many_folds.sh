#!/bin/sh
set -e

stet build tests/many_folds.stet -o tmp/many_folds
tmp/many_folds
