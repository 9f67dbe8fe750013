# What the scripts beside this one share. It has no #! line, so it isn't run as a test itself.
set -eu

project=$PWD
sample=$project/hosts/c/sample.csv
work=$(mktemp -d)

# Whatever stops a script, this says which check it was in.
finish() {
  [ $? = 0 ] || echo "failed: $title" >&2
  rm -rf "$work"
}

title="the program builds"
trap finish EXIT

# Builds the library and one of the programs in hosts/c, which is then a command.
build() {
  stet build --lib c reservoir.stet -o "$work/lib"
  mkdir "$work/bin"
  cc -O2 -Wall -Wextra -Werror -iquote "$work/lib" "hosts/c/$1.c" "$work/lib/libreservoir.a" \
    -pthread -o "$work/bin/$1"
  PATH=$work/bin:$PATH
}

# Begins a check, in an empty folder of its own.
check() {
  title=$1
  cd "$(mktemp -d "$work/check.XXXXXX")"
}

# expect_equal FOUND EXPECTED
expect_equal() {
  [ "$1" = "$2" ] && return
  printf 'expected: %s\n   found: %s\n' "$2" "$1" >&2
  exit 1
}

# Prints the sample's heading, and its rows from one month to another, as in 2010,7 and 2018,6.
sample_between() {
  awk -F, -v first="$1" -v last="$2" '
    $1 "," $2 == first { is_inside = 1 }
    NR == 1 || is_inside
    $1 "," $2 == last { exit }' "$sample"
}
