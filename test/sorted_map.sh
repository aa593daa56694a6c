#!/bin/sh
# The benchmark panics if any of its workloads gets different answers from the table and a SortedMap.
set -e
stet build bench/main.stet -o tmp/bench_test
for count in 1 100 200000; do tmp/bench_test $count; done
