#!/bin/sh
set -e
# Releases each editor in this folder from a new project that adds the package. An importer assumes
# less than the package's own proofs do, so `stet prove` here can't stand in for this. Run it from
# the package's folder. It takes over a minute when nothing is cached.
package=$PWD
scratch=$(mktemp -d)
trap 'rm -rf "$scratch"' EXIT
stet new "$scratch/editor" tool empty > /dev/null
cd "$scratch/editor"
stet add "$package" theatre/promptbook

status=0
expect_release() {
  sed 's|^import promptbook|import theatre/promptbook|' "$package/slow/$1.stet" > src/main.stet
  if ! stet release || [ "$(out/main)" != "$2" ]; then
    echo "$1 should release, and print: $2" >&2
    status=1
  fi
}

expect_release count_cues "1 cue"
expect_release count_problems "0 problems"
expect_release every_call "16 answers"
exit $status
