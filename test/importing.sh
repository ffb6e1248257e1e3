#!/bin/sh
# Adds the package to a new project, as a user would, and releases README.md's example there.
set -e

package=$(pwd)
work=$(mktemp -d)
trap 'rm -rf "$work"' EXIT
cd "$work"
mkdir src
cp "$package/package.stet" .
stet add "$package" local/bulkalloc

awk '/^```/ { is_code = /stet/; next } is_code' "$package/README.md" > src/main.stet
stet release
out/main > printed
printf '%s\n' '3 is at 200' '4 is at 600' | diff - printed
