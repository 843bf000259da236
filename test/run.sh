#!/bin/sh
# Tries the built program, $PROGRAM, on this shell's own memory. It runs in an empty folder.
set -eu

cat /proc/$$/smaps > copy
"$PROGRAM" copy | grep -q 'KiB resident'
