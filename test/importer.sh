# Makes a temporary project that imports the package, and moves into it. A script reads this with
# `.` from the package's folder. It doesn't begin with #!, so it isn't run itself.

package=$PWD
project=$(mktemp -d)
trap 'rm -rf "$project"' EXIT
stet new "$project" tool empty > /dev/null
cd "$project"
stet add "$package" local/eddington > /dev/null

# Releases the program on standard input, and checks what it prints.
expect_release() {
  cat > src/main.stet
  stet release -o out/main > log 2>&1 || { cat log; exit 1; }
  printed=$(out/main)
  if [ "$printed" != "$1" ]; then
    echo "It printed \"$printed\", and not \"$1\"."
    exit 1
  fi
}
