#!/bin/sh
# Releases programs that import the package, each from a project of its own. Such a release proves
# the package's claims again, and can fail where the package's own `stet prove` passes.
set -eu
. importers/project.sh

# This one needs the most claims, so the others reuse its proofs.
release relies_on_claims < importers/relies_on_claims.stet
prints relies_on_claims "true
true" "u8 block32+4(cstr)"

# Writes README.md's programs to readme_1.txt and so on.
awk -v work="$work" '
  /^```$/ { file = "" }
  file { print > file }
  /^```stet$/ { file = work "/readme_" ++count ".txt" }
' README.md

release point < "$work/readme_1.txt"
prints point "[7, 2, -1, 500] gull
8"

release client_hello < "$work/readme_2.txt"
prints client_hello "61 bytes, with the suites [4865, 4866]"

release query < "$work/readme_3.txt"
prints query "510000000d53454c454354203100
9"

# The tests of demo/long_record.stet are only about README.md's loop if that's the same program.
sed 's|^import you/|import |' "$work/readme_4.txt" | diff - demo/long_record.stet
release long_record < "$work/readme_4.txt"
prints long_record "4000004 bytes, after asking 17 times"

release pack_only < importers/pack_only.stet
prints pack_only 07

release unpack_only < importers/unpack_only.stet
prints unpack_only 7

release all_calls < importers/all_calls.stet
prints all_calls "packed 14 of 14
needs 0
[81] SELECT 1" "u8 block32+4(cstr)"

release constant_template < importers/constant_template.stet
prints constant_template 00010200

release sizes_only < importers/sizes_only.stet
prints sizes_only "9
14"
