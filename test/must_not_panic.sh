#!/bin/sh
# Releases programs that call the package from a file that says `must not panic`.
exec test/importers/release.sh test/importers/must_not_panic
