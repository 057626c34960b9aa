#!/bin/sh
# The program is built first, since it takes ten times as long when it's run as a script.
set -e
stet build checks/every_tape.stet -o tmp/every_tape
tmp/every_tape
