# Helpers for the scripts that release other people's programs. They start in the package's folder.

package=$PWD
work=$(mktemp -d)
trap 'rm -rf "$work"' EXIT

# release NAME < PROGRAM
# Releases the program from a new project, which adds the package as README.md says.
release() {
  echo "releasing $1"
  sed 's|^import packing|import you/packing|' > "$work/$1.stet"
  (
    cd "$work" &&
      stet new "$1" tool empty &&
      cd "$1" &&
      stet add "$package" you/packing &&
      cp "../$1.stet" src/main.stet &&
      stet release
  ) > "$work/$1.log" 2>&1 || {
    cat "$work/$1.log"
    exit 1
  }
}

# prints NAME EXPECTED [ARGUMENT]
prints() {
  found=$("$work/$1/out/main" ${3+"$3"})
  if [ "$found" != "$2" ]; then
    printf '%s should print\n%s\nbut it printed\n%s\n' "$1" "$2" "$found"
    exit 1
  fi
}
