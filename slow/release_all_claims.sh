#!/bin/sh
# Releases every program of test/release_claims_on_calls_made.py, of which the gate tries a few.
exec "$(dirname "$0")/../test/release_claims_on_calls_made.py" --all
