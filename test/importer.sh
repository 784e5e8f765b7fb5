#!/bin/sh
# Releases the README's three examples as a program of its own, which has added this package. Then
# checks that such a program can compare viewers and key a Map by them.
set -eu

. test/helpers/importer.sh
start_importer "$package"

# Prints the README's first, second or third block of code.
example() {
  awk -v wanted="$1" '/^```/ { fences++; next } fences == 2 * wanted - 1' "$package/README.md"
}

example 1 > src/main.stet
release
out/main > ../towns.txt
diff - ../towns.txt << 'END'
Town 17 at (6, 20), Town 55 at (17, 17), Town 78 at (16, 6)
Town 17 at (1000020, -4), Town 26 at (1000006, 17), Town 32 at (1000026, 22), Town 21 at (1000009, 2)
Town 17 at (6, 20), Town 55 at (17, 17), Town 78 at (16, 6)
END

{ example 1 | sed '/^fn main/,$d'; example 2; } > src/main.stet
release
out/main > ../frames.txt
diff - ../frames.txt << 'END'
59 chunks to go
19 chunks to go
3 towns at 0
2 towns at 500
3 towns at 1000
END

{ example 1 | sed '/^fn main/,$d'; example 3; } > src/main.stet
release
out/main > ../compass.txt
echo "Town 59 is 4 steps away" | diff - ../compass.txt

cat > src/main.stet << 'END'
import worlds/strata { Viewer, World }

fn main() {
  var overworld = World<Int, Text>.new(42, "overworld"), cave = World<Int, Text>.new(42, "cave")
  (ann, bo, cy) = (overworld.add_viewer([]), overworld.add_viewer([]), cave.add_viewer([]))
  var names = Map<Viewer, Text>()
  names[ann] = "Ann"
  names[bo] = "Bo"
  names[cy] = "Cy"
  Console.print("{names.size} {names[ann]} {ann == names.keys()[0]} {ann == bo} {ann == cy}")
}
END
stet run src/main.stet > ../viewers.txt
echo "3 Ann true false false" | diff - ../viewers.txt
