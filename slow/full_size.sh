#!/bin/sh
# Packs and checks a storm the size of a Nordic forecast: 1069 x 949 cells for 66 hours.
# It takes about six minutes, mostly in Python, and 2.5 GB of disk.
#
# usage: PROGRAM=/path/to/rainpack slow/full_size.sh
set -e
storm=$(cd "$(dirname "$0")/../test" && pwd)/storm.py
folder=$(mktemp -d)
trap 'rm -rf "$folder"' EXIT
cd "$folder"
"$storm" 1069 949 66
