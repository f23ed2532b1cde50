#!/bin/sh
# Runs the benchmark at full size, since it checks its answers. Only a build uses the processor's
# vector instructions.
set -e
stet build bench/main.stet -o tmp/load
tmp/load 4000 250000
