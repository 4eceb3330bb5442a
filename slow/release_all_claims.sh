#!/bin/sh
# Releases every program of test/release_claims.py, where the gate only tries a few.
exec "$(dirname "$0")/../test/release_claims.py" --all
