#!/bin/sh
# Runs the built program, $PROGRAM.
set -e

test "$(echo 'Over the sea' | "$PROGRAM")" = 'over(2) the(1) sea(1)'
