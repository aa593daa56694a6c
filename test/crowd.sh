#!/bin/sh
# Paging through a million trains at one time, canceling them and asking across where they were has
# to take under 10 seconds in all.
set -e
stet build test_programs/crowd.stet -o tmp/crowd_test
timeout 10 tmp/crowd_test
