#!/bin/sh
# Fills a property that has 10,000 large options which have expired.
set -e
exec "$(dirname "$0")/full_property.py" ended_rows
