#!/bin/sh
# Runs the script that's too slow for the gate. It empties its database, so it gets one of its own.
set -eu
cd "$(dirname "$0")/.."
stet build
unset DATABASE_URL
DATA=$(mktemp -d)
trap 'rm -rf "$DATA"' EXIT
export DATA PROGRAM=tmp/main PORT="${PORT:-18080}" PYTHONPATH=test
sh kit/bin/with-database python3 slow/piecemeal.py
