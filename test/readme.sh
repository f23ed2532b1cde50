#!/bin/sh
# Runs README.md's examples as a user would, again and again on the files that they leave.
set -e
built=$PWD/tmp/readme
rm -rf "$built"
mkdir -p "$built"

# Builds the example under a heading, with its votes read from the arguments.
build_example() {
  awk -v heading="## $1" '
    /^## / { is_wanted = $0 == heading }
    /^```/ { is_code = !is_code; next }
    is_wanted && is_code {
      sub("local/staircase", "staircase")
      if (sub(/Vote [{] start: [0-9]+, target: [0-9]+ [}]/, "given(" count + 0 ")")) count++
      print
    }
  ' README.md > "$built/$2.stet"
  cat >> "$built/$2.stet" <<'END'

fn given(index: Int) -> Vote {
  rounds = Env.args().filter_map(arg => arg.to_u64())
  Vote { start: rounds[2 * index], target: rounds[2 * index + 1] }
}
END
  stet build --dev "$built/$2.stet" -o "$built/$2"
}

# Moves to a new folder, which has the first saves.
begin() {
  cd "$(mktemp -d "$built/files.XXXXXX")"
  "$built/first_saves"
}

# The arguments are the words to expect, and then an example and its rounds.
expect() {
  words=$1 example=$2
  shift 2
  said=$("$built/$example" "$@" 2>&1) || true
  case $said in
    *"$words"*) ;;
    *) echo "$example $*: expected \"$words\", but it said: $said"; exit 1 ;;
  esac
}

# Whether a start and a target conflict with a vote in $signed.
conflicts() {
  for vote in $signed; do
    start=${vote%-*} target=${vote#*>}
    if [ $((($1 - start) * ($2 - target) < 0 || ($2 == target && $1 != start))) = 1 ]; then
      return 0
    fi
  done
  return 1
}

# Adds a vote's two rounds to $rounds.
draw_vote() {
  seed=$(((seed * 1103515245 + 12345) % 2147483648))
  drawn=$((8 + seed / 65536 % 12))
  rounds="$rounds $drawn $((drawn + seed / 256 % 4))"
}

# Each run has to clear the first of its votes that conflicts with none that was signed or cleared
# before, and no other. The arguments are the example, its number of votes and the signed ones.
expect_safe_runs() {
  example=$1 count=$2 first_signed=$3 seed=1
  for _ in $(seq 10); do
    begin
    signed=$first_signed
    for _ in $(seq 15); do
      rounds=
      for _ in $(seq "$count"); do draw_vote; done
      set -- $rounds
      while [ $# -gt 0 ] && conflicts "$1" "$2"; do shift 2; done
      cleared=$("$built/$example" $rounds 2>&1 | sed -n 's/ may be signed$//p')
      if [ "$cleared" != "${1:+$1->$2}" ]; then
        echo "$example$rounds: it cleared \"$cleared\", after $signed"
        exit 1
      fi
      signed="$signed $cleared"
    done
  done
}

# An example that's added has to be run here too.
[ "$(grep -c 'may be signed")' README.md)" = 2 ]

stet build --dev demo/first_saves.stet -o "$built/first_saves"
build_example "Moving between machines" move
build_example "When storing fails" store

expect_safe_runs store 2 "10->11"
expect_safe_runs move 1 "10->11 11->12 10->13"

begin
expect "12->14 may be signed" move 12 14
expect "13->14 has the same target as recorded vote 12->14" move 13 14
expect "14->15 may be signed" move 14 15
