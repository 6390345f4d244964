# Helpers for scripts that try the package from a new program, as a stranger would. A script loads
# them by `. test/importing.inc`, from the package's folder.

package=$PWD
scratch=$(mktemp -d)
trap 'rm -rf "$scratch"' EXIT

# An empty cache stands for a machine that has never proved the package.
export STET_CACHE="$scratch/cache"

# Starts a program with this name, whose source is on standard input, and moves to its folder.
new_program() {
  echo "$1"
  cd "$scratch"
  quietly stet new "$1" tool empty
  cd "$1"
  cat >src/main.stet
  quietly stet add "$package" games/slippery
}

# Runs a command, and only shows what it printed if it fails.
quietly() {
  "$@" </dev/null >"$scratch/log" 2>&1 || {
    cat "$scratch/log"
    exit 1
  }
}

# The program has to pass its proof check and be released. The release has to print these lines.
expect_release() {
  quietly stet prove
  quietly stet release
  out/main >"$scratch/output"
  printf '%s\n' "$@" | diff - "$scratch/output"
}

# The program has to use each function that the package offers, including any that's added later.
expect_every_call() {
  grep -l '^pub module' "$package"/*.stet | while read -r module; do
    sed -nE 's/^(pub|export) ((inline|simd) )*fn ([A-Za-z]+\.)?([a-z_0-9]+).*/\5/p' "$module"
  done >"$scratch/calls"
  test -s "$scratch/calls"
  while read -r call; do
    grep -qE "\b$call\(" src/main.stet || {
      echo "it doesn't call $call"
      exit 1
    }
  done <"$scratch/calls"
}
