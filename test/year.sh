#!/bin/sh
# Runs the planner's full year. The checksum is the one that the table gave before it was tuned.
set -e
stet build bench/year.stet -o tmp/year_test
test "$(tmp/year_test)" = "checksum 48488d9b434583d9"
