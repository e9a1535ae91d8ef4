#!/bin/sh
set -e

# `stet prove` saves a proof in proofs/found/ if it took a long search. `stet add` doesn't copy that
# folder, so each user's release would have to search again, and might not succeed. Add steps to
# such a proof until it's quick, and then run slow/release.sh.
#
# This goes by what's committed, since a machine's cache can bring back a long proof after the steps
# have been added. `stet prove --fresh` shows whether it's still long.
saved=$(git ls-files proofs/found) || { echo "this isn't a git checkout" >"$SKIP_FILE"; exit 0; }
if [ -n "$saved" ]; then
  echo "a user's release may not find these proofs:" $saved >&2
  exit 1
fi
