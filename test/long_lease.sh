#!/bin/sh
# Times an inquiry and a waiver on a lease that has 2,000 terms.
set -e
exec "$(dirname "$0")/full_property.py" long_lease
