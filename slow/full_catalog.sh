#!/bin/sh
# Runs test/largest.py on a catalog that has reached every quota. It takes about ten minutes.
# Usage: PROGRAM=path/to/server PORT=8099 slow/full_catalog.sh
set -e
SPECIMENS=100000 MANY_PERIODS=1 STET_MEMORY=4G exec "$(dirname "$0")/../test/largest.py"
