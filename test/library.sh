#!/bin/sh
# Adds the library to another project, and plans the example from there.
set -eu
project=$(cd "$(dirname "$0")/.." && pwd)

stet new caller tool empty
cd caller
stet add "$project" officina/donors
