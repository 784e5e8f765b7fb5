# Shared by the scripts that time a built program, since a test's clock is simulated.

scratch=$(mktemp -d)
trap 'rm -rf "$scratch"' EXIT

# Builds and runs a program in bench/, which fails if it's slow. It has to print what's on standard
# input.
check_bench() {
  cat > "$scratch/expected.txt"
  stet build "bench/$1.stet" -o "$scratch/$1" > /dev/null
  "$scratch/$1" > "$scratch/printed.txt"
  diff "$scratch/expected.txt" "$scratch/printed.txt"
}
