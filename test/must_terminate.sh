#!/bin/sh
# Releases programs that call the package and say `must terminate`.
. test/importers/helpers.sh

expect_release must_terminate/set_budget
expect_release must_terminate/every_call
