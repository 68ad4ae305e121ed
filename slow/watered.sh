#!/bin/sh
# Checks the built program, $PROGRAM, on the whole mosaic with a watered area. Run it in an empty
# folder with 5 GB free.
exec python3 "$(dirname "$0")/../test/watered.py" 15600
