#!/bin/sh
# Runs test/finding_room.py with 200,000 pictures. Set PROGRAM, and start it in an empty folder.
exec "$(dirname "$0")/../test/finding_room.py" 200000
