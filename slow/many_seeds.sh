#!/bin/sh
# Runs the random tests on seeds that the gate doesn't try, which takes several minutes.
#
#     stet build && slow/many_seeds.sh [FIRST LAST]
set -eu

top=$(cd "$(dirname "$0")/.." && pwd)
first=${1:-$(date +%s)}
last=${2:-$((first + 19))}
export PROGRAM="${PROGRAM:-$top/tmp/main}"

folder=$(mktemp -d)
trap 'rm -r "$folder"' EXIT
cd "$folder"
for script in against_python never_effective kept_by_python found_by_unittest reached_by_items \
    read_by_parts run_on_some_way signed_by_model; do
  echo "$script"
  "$top/test/$script.py" $(seq "$first" "$last")
done
