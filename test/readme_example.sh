#!/bin/sh
# Adds the package to a new program, as a user would, and tries the README's example there.
. test/importers/helpers.sh

enter_new_program example
awk '/^```$/ { inside = 0 } inside { print } /^```stet$/ { inside = 1 }' "$package/README.md" \
  > src/main.stet

stet run src/main.stet > printed
printf '45\n2\n8\n17\n0..2: 8.0\n2..5: 9.7\n18.75\n54.875\n' | diff - printed

# A program that claims nothing has none of the package's proofs to repeat (see IMPORTERS.md).
stet prove > report 2>&1 || { cat report; exit 1; }
if grep local/wavelet report; then exit 1; fi
