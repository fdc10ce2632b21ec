#!/bin/sh
# Releases a program whose claims rely on what the package's answers are.
. test/importers/helpers.sh

expect_release claims/answers
