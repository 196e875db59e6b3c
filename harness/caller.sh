# For scripts to source. Stet proves and exports the package differently from inside its own folder,
# so what callers are promised has to be tried from a project of their own.

package=$PWD
callers=$(mktemp -d)
trap 'rm -rf "$callers"' EXIT

# Makes a `tool` or a `package` with this name, which has added furscan, and goes into its folder.
new_caller() {
  cd "$callers"
  stet new "$2" "$1" empty > /dev/null
  cd "$2"
  stet add "$package" studio/furscan > /dev/null
}
