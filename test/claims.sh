#!/bin/sh
# Releases programs that claim that their calls of the package end and never panic.
exec test/importers/release.sh test/importers/claims
