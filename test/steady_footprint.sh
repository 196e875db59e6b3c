#!/bin/sh
# The steady scans and the shares pass the checks of time and memory in footprint.sh.
exec sh test/footprint.sh steady
