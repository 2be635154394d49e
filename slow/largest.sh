#!/bin/sh
# Uploads, recovers, files, fetches, takes back and corrects the largest bundle, in 17 GiB of free disk.
# Set PROGRAM to the built server's absolute path, and PORT to a free port.
set -e
scripts=$(realpath "$(dirname "$0")/../test")
folder=$(mktemp -d)
trap 'rm -rf "$folder"' EXIT
cd "$folder"
"$scripts/filing_day.py" largest
rm -r data
"$scripts/taking_back.py" largest
rm -r data
"$scripts/correcting.py" largest
