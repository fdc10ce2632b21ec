# What the scripts that import the package share. Each reads this file with `.`.
set -eu

package=$PWD
scratch=$(mktemp -d)
trap 'rm -rf "$scratch"' EXIT

# Makes an empty program that adds the package, as a user would, and goes to its folder.
enter_new_program() {
  mkdir -p "$scratch/$1"
  cd "$scratch/$1"
  stet new . tool empty
  stet add "$package" local/wavelet
}

# The program in a folder of test/importers has to be released, and print its expected.txt.
#
# The sources end in .stet.txt to keep them out of the package, where a `must` line would cover all
# of its code, and not just what they call.
expect_release() {
  echo "Releasing $1"
  enter_new_program "$1"
  folder=$package/test/importers/$1
  for file in "$folder"/*.stet.txt "$package/test/importers/common.stet.txt"; do
    cp "$file" "src/$(basename "$file" .txt)"
  done

  # A user has neither our proofs/found nor this machine's cache, so has to find each proof again.
  stet release --fresh
  out/main > printed
  diff "$folder/expected.txt" printed
}
