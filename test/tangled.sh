#!/bin/sh
# Runs stress/tangled.stet, whose limits on time are for the optimized build that users get. As a
# script of its own it would get a development build, which is two or three times slower.
set -eu

stet build stress/tangled.stet -o tmp/tangled
exec tmp/tangled "$@"
