#!/bin/sh
# The benchmark panics if the table and a SortedMap give different answers on any workload.
set -e
stet build bench/main.stet -o tmp/bench_test
for count in 1 100 200000; do tmp/bench_test $count; done
