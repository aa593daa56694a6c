#!/bin/sh
# A table has to scan rightly after a year is entered ahead of its later trains.
set -e
stet build test_programs/entering_answers.stet -o tmp/entering_answers_test
tmp/entering_answers_test
