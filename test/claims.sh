#!/bin/sh
# Releases programs that claim that restoring ends and never panics.
exec test/importers/release.sh claims/restore claims/restore_and_add
