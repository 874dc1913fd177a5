#!/bin/sh
# Tries each command of the built program, $PROGRAM, in an empty folder.
set -eu

"$PROGRAM" --help | grep -q usage
"$PROGRAM" atlas init --width 8 --height 4
test "$(wc -c < atlas/sheet-8.rgba)" = 128
test "$("$PROGRAM" atlas list)" = ""
