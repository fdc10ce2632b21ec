#!/bin/sh
# Releases a program that claims of every call what README.md says is proved.
. test/importers/helpers.sh

expect_release claims/every_call
