#!/bin/sh
set -e

# Adds the package to new projects as README.md says, and proves, releases and runs a program in
# each. Such a project proves some of the package's claims again, without this one's saved proofs.
package=$PWD
projects=$(mktemp -d)
trap 'rm -rf "$projects"' EXIT

# Takes a name and what the program should print, and reads the program from standard input.
release() (
  mkdir "$projects/$1"
  cd "$projects/$1"
  stet new . tool empty </dev/null >/dev/null
  stet add "$package" lab/preimage </dev/null >/dev/null
  cat >src/main.stet

  # This machine's cache could supply a proof that a user's wouldn't find.
  export STET_CACHE="$projects/$1.cache"
  stet prove
  stet release
  [ ! -e proofs/found ] || { echo "$1 only just found:" $(ls proofs/found) >&2; exit 1; }
  printed=$(out/main)
  [ "$printed" = "$2" ] || { echo "$1 printed: $printed" >&2; exit 1; }
)

awk '/^```$/ && inside { exit } inside; /^```stet$/ { inside = 1 }' README.md | release readme \
'[654..=65535]
[2, 3]
[580..=653]'

release fever '[38.00000762939453..=Infinity]
[-Infinity..=38.000003814697266] and NaN
[1, 3] 2' <<'END'
import lab/preimage { Chain }

fn main() {
  fever = Chain<F32, F32>.new().multiply(1.8).add(32.0).passing(:greater(100.4))
  Console.print("{fever.as_values()}")
  Console.print("{fever.complement().as_values()}")

  readings: List<F32> = [38.000004, 38.000008, F32.nan(), 40.0]
  Console.print("{fever.screen(readings).list()} {fever.count(readings)}")
}
END

sed 's|^import preimage|import lab/preimage|' programs/slow/whole_interface.stet |
  release whole_interface 'every part works'

# If nothing calls a generic function, what it uses has to be proved from the traits alone.
{
  sed -e 's|^import preimage|import lab/preimage|' -e 's|^fn check_raw|pub &|' -e '/^fn main/,$d' \
    programs/slow/whole_interface.stet
  echo 'fn main() { Console.print("no raw type was chosen") }'
} | release generic 'no raw type was chosen'

echo "the programs that use the package can be released"
