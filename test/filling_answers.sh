#!/bin/sh
# The benchmark panics if a table scans wrongly after a year is entered ahead of its later trains.
set -e
stet build bench/filling.stet -o tmp/filling_test
tmp/filling_test
