#!/bin/sh
# Releases README.md's example, the demo and every call, together and alone, from a separate
# project. Run it from this package's folder.
exec test/release.sh all
