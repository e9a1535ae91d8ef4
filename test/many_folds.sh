#!/bin/sh
set -e

stet build programs/test/many_folds.stet -o tmp/many_folds
tmp/many_folds
