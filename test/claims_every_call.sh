#!/bin/sh
# Releases a program that claims of every call what README.md says is proved.
exec test/importers/release.sh claims/every_call
