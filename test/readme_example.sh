#!/bin/sh
# Adds the package to a new program, as a user would, and tries the README's example there.
. test/importers/helpers.sh

# Prints the README's block of code that's marked with a language.
readme_block() {
  awk -v fence='```'"$1" '/^```$/ { inside = 0 } inside { print } $0 == fence { inside = 1 }' \
    "$package/README.md"
}

enter_new_program example
readme_block stet > src/main.stet
stet run src/main.stet > printed
readme_block text | diff - printed

# A program that claims nothing has none of the package's proofs to repeat (see IMPORTERS.md).
stet prove > report 2>&1 || { cat report; exit 1; }
if grep local/wavelet report; then exit 1; fi
