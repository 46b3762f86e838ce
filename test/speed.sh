#!/bin/sh
# Checks what README.md promises of speed. That takes an optimized build, which a script doesn't get.
set -eu

stet build bench/promises.stet -o tmp/promises
tmp/promises
