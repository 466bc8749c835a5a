# The shell scripts beside this one read it. `run_test NAME` runs test/NAME in an empty folder, on a
# development database of its own, and then removes the folder.
set -e
top=$(cd "$(dirname "$0")/.." && pwd)

run_test() {
  work=$(mktemp -d)
  trap 'rm -rf "$work"' EXIT
  cd "$work"
  DATA="$work/data" "$top/kit/bin/with-database" python3 "$top/test/$1"
}
