#!/bin/sh
# Fills a property with 7,000 live rows and 10,000 ended options, which takes about a minute. Run it
# in an empty folder, with the built server's path in PROGRAM and a free port in PORT.
set -e
exec "$(dirname "$0")/../test/full_property.py" many_rows
