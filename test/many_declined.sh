#!/bin/sh
# Extends an occupancy past as many first offers as a property can have.
set -e
exec "$(dirname "$0")/full_property.py" many_declined
