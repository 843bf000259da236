#!/bin/sh
# Tries the built program, $PROGRAM, on this shell's own memory. It runs in an empty folder.
set -eu

"$PROGRAM" snap $$ first
grep -qF '[stack]' first
