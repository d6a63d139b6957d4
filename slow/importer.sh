#!/bin/sh
# Adds the package to a new program, as a user would. That proves some of its claims again, for the
# program's own sources of random numbers, which takes too long for the gate. The program is
# README.md's example, and has to print what README.md says.
set -eu

package=$(cd "$(dirname "$0")/.." && pwd)
scratch=$(mktemp -d)
trap 'rm -rf "$scratch"' EXIT

readme_block() { awk -v fence="\`\`\`$1" '/^```/ { inside = $0 == fence; next } inside' "$package/README.md"; }

cd "$scratch"
stet new importer tool empty
cd importer
stet add "$package" sim/nextevent

readme_block stet | sed 's/^fn main() {$/&\n  try_other_sources()/' > src/main.stet
cat >> src/main.stet <<'END'

type Halves {}

Halves is nextevent.RandomSource {
  fn next_number(edit self) -> F64? { 0.5 }
}

fn try_other_sources() {
  try_source(nextevent.Numbers.new([]))
  try_source(Halves {})
}

fn try_source<Source: nextevent.RandomSource>(take source: Source) {
  var run = Simulation.new(Model.new(), source)
  _ = run.step()
  _ = run.snapshots([1.0])
  _ = run.summaries([2.0])
  _ = run.history()
}
END

stet prove
stet run > printed.txt
readme_block text | diff - printed.txt
