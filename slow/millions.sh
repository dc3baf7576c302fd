#!/bin/sh
# Runs test/large.py on five million sets. Set PROGRAM to the built program's absolute path.
set -eu

script=$(cd "$(dirname "$0")/../test" && pwd)/large.py
folder=$(mktemp -d)
trap 'rm -r "$folder"' EXIT
cd "$folder"
"$script" 5000000
