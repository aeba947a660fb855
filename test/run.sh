#!/bin/sh
# Tries the built program, $PROGRAM.
set -eu

test "$("$PROGRAM" eval poly7 16384)" = "16384 32767 0"
