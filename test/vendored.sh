#!/bin/sh
# Proves a program that has `must not panic` and `must terminate`, with the package's files in a
# restricted folder of its own, as README.md says to.
set -eu

package=$PWD
work=$(mktemp -d)
trap 'rm -rf "$work"' EXIT
stet new "$work/caller" tool empty
cd "$work/caller"

for folder in . groups groups/heaviest timetable proofs; do
  mkdir -p "cliques/$folder"
  cp "$package/$folder"/*.stet "cliques/$folder"
done
rm cliques/package.stet cliques/proved.stet
echo 'folder cliques restricted' >> package.stet

cat > src/main.stet <<'END'
must not panic
must terminate

import cliques { Graph }

fn main() {
  graph = Graph.of([1, 2, 3], (a, b) => a % 2 == b % 2)
  if cliques.groups(graph).first() is some(group) { Console.print("{group}") }
  if cliques.heaviest_group(graph, [1, 5, 1]) is some(best) { Console.print("{best.members}") }
  Console.print("{cliques.timetable(graph, effort: :unlimited).slots}")
}
END

stet prove
