#!/bin/sh
# The steady scans, the shares and the refreshes pass the checks of time and memory in footprint.sh.
exec sh test/footprint.sh steady
