#!/bin/sh
# Releases a program that makes every call that README.md allows under `must not panic`.
. test/importers/helpers.sh

expect_release must_not_panic/every_call
