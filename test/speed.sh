#!/bin/sh
# Checks what bench/README.md promises. That takes an optimized build, which a script doesn't get.
set -eu

stet build bench/promises.stet -o tmp/promises
tmp/promises
