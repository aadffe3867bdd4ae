# Makes an empty program that has added the package, and goes to its folder, which is removed on
# exit. A script sources this from the package's folder, and can then find that as $package.

package=$PWD
program=$(mktemp -d)
trap 'rm -rf "$program"' EXIT
cd "$program"
stet new . tool empty
stet add "$package" flight/cuckoo
rm -f src/*.tests
