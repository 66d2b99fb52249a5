#!/bin/sh
# Fills properties with the leases and notices that are slowest to forecast and to settle, which
# takes about a minute. Run it as you would many_rows.sh.
set -e
DATA=many_notices "$(dirname "$0")/../test/full_property.py" many_notices
DATA=one_leases_notices "$(dirname "$0")/../test/full_property.py" one_leases_notices
