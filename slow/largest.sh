#!/bin/sh
# test/largest.py with every report filed for every period, which takes about four minutes.
# Usage: slow/largest.sh PROGRAM [PORT]
set -e
script=$(realpath "$(dirname "$0")/../test/largest.py")
program=$(realpath "$1")
folder=$(mktemp -d)
trap 'rm -r "$folder"' EXIT
cd "$folder"
PROGRAM=$program PORT=${2:-8090} FILE_EVERY=1 "$script"
