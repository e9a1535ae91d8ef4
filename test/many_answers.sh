#!/bin/sh
set -e

stet build test/programs/many_answers.stet -o tmp/many_answers
tmp/many_answers
