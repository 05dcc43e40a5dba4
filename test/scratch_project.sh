# The scripts here begin by sourcing this. It moves to a new, empty program that has added the
# package, and is removed on exit. It has no #! line, so that it isn't run as a test itself.

package=$PWD
scratch=$(mktemp -d)
trap 'rm -rf "$scratch"' EXIT
cd "$scratch"
stet new app tool empty
cd app
stet add "$package" local/learnmap
