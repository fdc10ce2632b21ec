#!/bin/sh
# Releases a program that makes every call that README.md allows under `must not panic`.
exec test/importers/release.sh must_not_panic/every_call
