#!/bin/bash
# Runs test/crowd.py with as many drivers as the valley holds, which takes about a minute. Start it
# in an empty folder, with the built program's path in PROGRAM and a free port in PORT.
set -e
"$(dirname "$0")/../test/crowd.py" 10000
