#!/bin/sh
# Releases programs that call the package from a file that says `must not panic`.
. test/importers/helpers.sh

expect_release must_not_panic/questions
expect_release must_not_panic/restore_and_set_budget
