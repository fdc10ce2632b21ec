#!/bin/sh
# Releases programs that call the package from a file that says `must not panic`.
exec test/importers/release.sh must_not_panic/questions must_not_panic/restore_and_set_budget
