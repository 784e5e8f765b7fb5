#!/bin/sh
# Releases each of the README's three examples as a program of its own, which has added this package,
# and checks that it prints what the README shows. Then checks that such a program can compare viewers
# and key a Map by them.
set -eu

. test/helpers/importer.sh
start_importer "$package"

# Takes a language and a number, and prints that block of the README.
block() {
  awk -v fence="\`\`\`$1" -v wanted="$2" '
    /^```/ { is_inside = $0 == fence && ++seen == wanted; next }
    is_inside
  ' "$package/README.md"
}

# The later examples replace the first one's main.
for number in 1 2 3; do
  if [ "$number" -gt 1 ]; then block stet 1 | sed '/^fn main/,$d'; fi > src/main.stet
  block stet "$number" >> src/main.stet
  release
  out/main > ../printed.txt
  block text "$number" | diff - ../printed.txt
done

cat > src/main.stet << 'END'
import worlds/strata { Viewer, World }

fn main() {
  var overworld = World<Int, Text>.new(42, "overworld"), cave = World<Int, Text>.new(42, "cave")
  (ann, bo, cy) = (overworld.add_viewer([]), overworld.add_viewer([]), cave.add_viewer([]))
  var names = Map<Viewer, Text>()
  names[ann] = "Ann"
  names[bo] = "Bo"
  names[cy] = "Cy"
  Console.print("{names.size} {names[ann]} {ann == names.keys()[0]} {ann == bo} {ann == cy}")
}
END
stet run src/main.stet > ../viewers.txt
echo "3 Ann true false false" | diff - ../viewers.txt
