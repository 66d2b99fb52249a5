#!/bin/sh
# Fills a property with large options that have expired, which takes about a minute. Run it as you
# would many_rows.sh.
set -e
exec "$(dirname "$0")/../test/full_property.py" ended_rows
