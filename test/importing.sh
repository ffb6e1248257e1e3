#!/bin/sh
# Adds the package to a new project, as a user would, and releases programs that use it there.
set -e

. test/setup/importer.sh

# These programs claim nothing, so their releases shouldn't spend minutes on the package's proofs.
release() {
  stet release > report 2>&1 || { cat report; exit 1; }
  if grep '^Proved' report; then
    echo "the release proved the package again: does a pub function have a \`proved require\`?"
    exit 1
  fi

  out/main > printed
}

# Prints README.md's nth block of code in this language.
readme_block() {
  awk -v fence="\`\`\`$1" -v n="$2" \
    '/^```/ { is_wanted = $0 == fence && ++seen == n; next } is_wanted' "$package/README.md"
}

# Each example is followed by what it prints.
examples=$(grep -c '^```stet$' "$package/README.md")
for n in $(seq "$examples"); do
  readme_block stet "$n" > src/main.stet
  release
  readme_block text "$n" | diff - printed
done

sed 's|^import bulkalloc|import local/bulkalloc|' "$package/demo/main.stet" > src/main.stet
release
grep -q '^Rejected: the block for key 1 at offset 0 was already freed' printed

# A user's proof can name the lemma. slow/relying.sh proves a claim by it, which takes minutes.
cat > src/main.stet <<'END'
import local/bulkalloc { Allocator, order_is_ignored }

fn main() {
  spec heap = Allocator.new(8)
  proof order_is_ignored(heap, [], [], [], [])
}
END

stet check
