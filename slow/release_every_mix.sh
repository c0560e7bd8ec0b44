#!/bin/sh
# Releases a program for every mix of the package's calls, since the claims that a release proves
# depend on the calls that it makes. Run it from the package's folder.
set -eu
. importers/project.sh

# Writes a program that compiles a template, and makes just these calls with it.
program_with() {
  echo 'import packing'
  echo 'fn main() {'
  echo '  template = packing.compile("u8")'
  for call in "$@"; do
    case $call in
      pack)
        echo '  var output = [u8(0)]'
        echo '  _ = template.pack([7], [], edit output)'
        ;;
      packed_size) echo '  _ = template.packed_size([7], [])' ;;
      unpack)
        echo '  input = [u8(7)]'
        echo '  var ints = [i128(0)], strings: [[u8]; 0] = []'
        echo '  _ = template.unpack(input, edit ints, edit strings)'
        ;;
      needed) echo '  _ = template.needed([])' ;;
    esac
  done
  echo '  _ = template'
  echo '}'
}

for a in "" pack; do
  for b in "" packed_size; do
    for c in "" unpack; do
      for d in "" needed; do
        program_with $a $b $c $d > "$work/mix.txt"
        release "compile${a:+_$a}${b:+_$b}${c:+_$c}${d:+_$d}" < "$work/mix.txt"
      done
    done
  done
done
