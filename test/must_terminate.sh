#!/bin/sh
# Releases programs that call the package and say `must terminate`.
exec test/importers/release.sh test/importers/must_terminate
