#!/bin/sh
set -e

stet build tests/many_answers.stet -o tmp/many_answers
tmp/many_answers
