#!/bin/sh
# Searches the wait on the calendar at its full size, which is too slow for the gate.
cd "$(dirname "$0")/.." && exec test/full_size.sh wait
