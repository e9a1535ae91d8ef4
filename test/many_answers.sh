#!/bin/sh
set -e

stet build programs/test/many_answers.stet -o tmp/many_answers
tmp/many_answers
