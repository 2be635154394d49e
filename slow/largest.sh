#!/bin/sh
# Uploads, recovers, files and fetches the largest bundle, which needs 17 GiB of free disk.
# Set PROGRAM to the built server's absolute path, and PORT to a free port.
set -e
script=$(realpath "$(dirname "$0")/../test/filing_day.py")
folder=$(mktemp -d)
trap 'rm -rf "$folder"' EXIT
cd "$folder"
"$script" largest
