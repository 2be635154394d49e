#!/bin/sh
# Fills 64 MB of memory with small bundles, files them all, and has another accountant carry on.
# Set PROGRAM to the built server's absolute path, and PORT to a free port.
set -e
scripts=$(realpath "$(dirname "$0")/../test")
folder=$(mktemp -d)
trap 'rm -rf "$folder"' EXIT
cd "$folder"
"$scripts/full_books.py" 64
