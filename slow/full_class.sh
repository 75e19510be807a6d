#!/bin/sh
# Runs test/run.stet on an optimized build, which has to debrief the whole class within 10 seconds.
# Run it from the project's top.
set -e
stet build
folder=$(mktemp -d)
trap 'rm -r "$folder"' EXIT
port=${PORT:-8091}
stet build test/run.stet --dev -o "$folder/run"
program=$PWD/tmp/main
cd "$folder"
IS_OPTIMIZED=true PROGRAM=$program PORT=$port URL=http://127.0.0.1:$port ./run 2>log ||
  { tail log; exit 1; }
