#!/bin/sh
# Runs test/real_size.py on the longest run allowed and a 6 GB file, which takes a few minutes.
# Usage: slow/longest_run.sh SERVER [PORT]
set -e
PROGRAM=$(realpath "$1")
PORT=${2:-18080}
export PROGRAM PORT
script=$(realpath "$(dirname "$0")/../test/real_size.py")
folder=$(mktemp -d)
trap 'rm -rf "$folder"' EXIT
cd "$folder"
"$script" 6000 100000
