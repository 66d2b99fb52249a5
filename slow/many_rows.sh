#!/bin/sh
# Fills a property with 7,000 rows, which takes about a minute. Run it in an empty folder, with the
# built server's path in PROGRAM and a free port in PORT.
set -e
exec "$(dirname "$0")/../test/full_property.py" many_rows
