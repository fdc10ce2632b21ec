#!/bin/sh
# Releases programs that call the package and say `must terminate`.
exec test/importers/release.sh must_terminate/set_budget must_terminate/every_call
