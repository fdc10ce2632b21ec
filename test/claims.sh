#!/bin/sh
# Releases programs that claim that restoring ends and never panics.
. test/importers/helpers.sh

expect_release claims/restore
expect_release claims/restore_and_add
