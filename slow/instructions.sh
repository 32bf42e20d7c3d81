#!/bin/sh
# Gives the benchmark and each of README.md's slow shapes to today's demo and to an earlier commit's.
# It fails if they print differently, or today's runs over 1% more processor instructions. Unlike
# times, those counts don't depend on how busy the machine is, though a few move by up to 0.5% from
# run to run. It needs valgrind and the git history, and an argument names another commit.
set -eu

baseline=${1:-4b237f3}
cd "$(dirname "$0")/.."
work=$(mktemp -d)
trap 'rm -rf "$work"' EXIT

mkdir "$work/baseline"
git archive "$baseline" | tar -x -C "$work/baseline"
(cd "$work/baseline" && stet build demo/main.stet -o "$work/before")
stet build demo/main.stet -o "$work/after"
stet build bench/slow_shapes.stet -o "$work/slow_shapes"
stet build bench/main.stet -o "$work/bench"
cd "$work"
./slow_shapes > shapes
awk '$1 == "//" { file = $2 ".rc" } { print > file }' shapes
./bench > benchmark.rc

# Takes a build and a module, and prints the count. With one core, none is spent on waiting.
count() {
  STET_CORES=1 valgrind --tool=cachegrind --cache-sim=no --cachegrind-out-file="$1.counts" \
    --log-file="$1.log" "./$1" "$2" > "$1.out" &&
    sed -n 's/^summary: //p' "$1.counts" | grep .
}

status=0
for module in *.rc; do
  before=$(count before "$module")
  after=$(count after "$module")
  echo "$module: $before -> $after instructions"
  cmp -s before.out after.out || { echo "$module: FAILED, the answers differ"; status=1; }
  [ $((after * 100)) -le $((before * 101)) ] || { echo "$module: FAILED, over 1% more"; status=1; }
done

exit $status
