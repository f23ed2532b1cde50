#!/bin/sh
# Runs README.md's examples as a user would, again and again on the files that they leave.
set -e
built=$PWD/tmp/readme
rm -rf "$built"
mkdir -p "$built"

# Builds the example under a heading, with its votes read from the arguments.
build_example() {
  awk -v heading="## $1" '
    /^## / { is_wanted = $0 == heading }
    /^```/ { is_code = !is_code; next }
    is_wanted && is_code {
      sub("local/staircase", "staircase")
      if (sub(/Vote [{] start: [0-9]+, target: [0-9]+ [}]/, "given(" count + 0 ")")) count++
      print
    }
  ' README.md > "$built/$2.stet"
  cat >> "$built/$2.stet" <<'END'

fn given(index: Int) -> Vote {
  rounds = Env.args().filter_map(arg => arg.to_u64())
  Vote { start: rounds[2 * index], target: rounds[2 * index + 1] }
}
END
  stet build --dev "$built/$2.stet" -o "$built/$2"
}

# Moves to a new folder, which has the first saves.
begin() {
  cd "$(mktemp -d "$built/files.XXXXXX")"
  "$built/first_saves"
}

# The arguments are the words to expect, and then an example and its rounds.
expect() {
  words=$1 example=$2
  shift 2
  said=$("$built/$example" "$@" 2>&1) || true
  case $said in
    *"$words"*) ;;
    *) echo "$example $*: expected \"$words\", but it said: $said"; exit 1 ;;
  esac
}

stet build --dev test/readme/first_saves.stet -o "$built/first_saves"
build_example "Moving between machines" move

begin
expect "12->14 may be signed" move 12 14
expect "13->14 has the same target as recorded vote 12->14" move 13 14
expect "14->15 may be signed" move 14 15
