#!/bin/sh
# Makes each folder that's named a new program that adds the package, as a user would. It has to be
# released, and the release has to print what's in the folder's expected.txt.
#
# The sources end in .stet.txt to keep them out of the package, where a `must` line would cover all
# of its code, and not just what they call.
set -eu

package=$PWD
scratch=$(mktemp -d)
trap 'rm -rf "$scratch"' EXIT

for name in "$@"; do
  echo "Releasing $name"
  folder=$package/test/importers/$name
  mkdir -p "$scratch/$name"
  cd "$scratch/$name"
  stet new . tool empty
  stet add "$package" local/wavelet
  for file in "$folder"/*.stet.txt "$package/test/importers/common.stet.txt"; do
    cp "$file" "src/$(basename "$file" .txt)"
  done

  # A user has neither our proofs/found nor this machine's cache, so has to find each proof again.
  stet release --fresh
  out/main > printed
  diff "$folder/expected.txt" printed
done
