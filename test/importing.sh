#!/bin/sh
# Adds the package to a new project, as a user would, and releases programs that use it there.
set -e

. test/setup/importer.sh

# These programs claim nothing, so their releases shouldn't spend minutes on the package's proofs.
release() {
  stet release > report 2>&1 || { cat report; exit 1; }
  if grep '^Proved' report; then
    echo "the release proved the package again: does a pub function have a \`proved require\`?"
    exit 1
  fi

  out/main > printed
}

readme_example() {
  awk -v n="$1" '/^```/ { is_code = /stet/ && ++seen == n; next } is_code' "$package/README.md"
}

readme_example 1 > src/main.stet
release
printf '%s\n' '3 is at 200' '4 is at 600' | diff - printed

readme_example 2 > src/main.stet
release
printf '%s\n' '2 moved from 250 to 50' '6 is at 0, and holds 6' '2 is at 50, and holds 2' \
  '4 is at 750, and holds 4' '5 is at 300, and holds 5' | diff - printed

sed 's|^import bulkalloc|import local/bulkalloc|' "$package/demo/main.stet" > src/main.stet
release
grep -q '^Rejected: the block for key 1 at offset 0 was already freed' printed

# A user's proof can name the lemma. slow/relying.sh proves a claim by it, which takes minutes.
cat > src/main.stet <<'END'
import local/bulkalloc { Allocator, order_is_ignored }

fn main() {
  spec heap = Allocator.new(8)
  proof order_is_ignored(heap, [], [], [], [])
}
END

stet check
