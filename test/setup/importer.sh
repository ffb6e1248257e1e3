# Moves to a new project that has the package added, as a user's would, and removes it on exit.
# A script reads this in from the package's top, which it leaves in $package.
package=$(pwd)
work=$(mktemp -d)
trap 'rm -rf "$work"' EXIT
cd "$work"
mkdir src
cp "$package/package.stet" .
stet add "$package" local/bulkalloc > report 2>&1 || { cat report; exit 1; }
