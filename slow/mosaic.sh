#!/bin/sh
# Checks the built program, $PROGRAM, on the whole mosaic. Run it in an empty folder with 5 GB free.
# It takes about five minutes on four cores.
exec python3 "$(dirname "$0")/../test/mosaic.py" 15600
