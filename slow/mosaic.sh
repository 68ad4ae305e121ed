#!/bin/sh
# Checks the built program, $PROGRAM, on the whole mosaic, with and without its fields. Run it in an
# empty folder with 6 GB free. It takes about nine minutes on four cores.
exec python3 "$(dirname "$0")/../test/mosaic.py" 15600
