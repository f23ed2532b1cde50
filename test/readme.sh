#!/bin/sh
# Follows README.md in an empty folder, as a new user would. Then it runs each example again and
# again, on the files that it leaves.
set -e
package=$PWD
built=$(mktemp -d)
trap 'rm -rf "$built"' EXIT
stet build --dev demo/first_saves.stet -o "$built/first_saves"
mkdir "$built/program"
cd "$built/program"

# Turns the README into a script. Each example is written to src/main.stet, each command is run, and
# a command that's shown after a $ has to print just the lines below it.
awk '
  function end_text() { if (is_open) print "END_OF_TEXT"; is_open = 0 }
  function begin_text(command) { end_text(); print command " <<\047END_OF_TEXT\047"; is_open = 1 }
  /^```/ {
    end_text()
    kind = substr($0, 4)
    if (kind == "stet") begin_text("tee ../example" ++count ".stet > src/main.stet")
    next
  }
  kind == "console" && /^[$] / { begin_text("expect_output " substr($0, 3)); next }
  kind != "" { sub("PATH_TO_THIS_FOLDER", "\"$package\""); print }
' "$package/README.md" > ../steps.sh

expect_output() {
  expected=$(cat)
  said=$("$@" 2>&1) || true
  [ "$said" = "$expected" ] || { echo "$*: expected \"$expected\", but it said: $said"; exit 1; }
}

. ../steps.sh
mv guard ..

# Builds the example with that number, with its votes read from the arguments.
build_example() {
  awk '{
    if (sub(/Vote [{] start: [0-9]+, target: [0-9]+ [}]/, "given(" count + 0 ")")) count++
    print
  }' "../example$1.stet" > src/main.stet
  cat >> src/main.stet <<'END'

fn given(index: Int) -> Vote {
  rounds = Env.args().filter_map(arg => arg.to_u64())
  Vote { start: rounds[2 * index], target: rounds[2 * index + 1] }
}
END
  stet needs --fix
  stet build --dev -o "$built/$2"
}

# Moves to a new folder, which has the first saves.
begin() {
  cd "$(mktemp -d "$built/files.XXXXXX")"
  "$built/first_saves"
}

# The arguments are the words to expect, and then an example and its rounds.
expect() {
  words=$1 example=$2
  shift 2
  said=$("$built/$example" "$@" 2>&1) || true
  case $said in
    *"$words"*) ;;
    *) echo "$example $*: expected \"$words\", but it said: $said"; exit 1 ;;
  esac
}

# Whether a start and a target conflict with a vote in $signed.
conflicts() {
  for vote in $signed; do
    start=${vote%-*} target=${vote#*>}
    if [ $((($1 - start) * ($2 - target) < 0 || ($2 == target && $1 != start))) = 1 ]; then
      return 0
    fi
  done
  return 1
}

# Adds a vote's two rounds to $rounds.
draw_vote() {
  seed=$(((seed * 1103515245 + 12345) % 2147483648))
  drawn=$((8 + seed / 65536 % 12))
  rounds="$rounds $drawn $((drawn + seed / 256 % 4))"
}

# Each run has to clear the first of its votes that conflicts with none that was signed or cleared
# before, and no other. The arguments are the example with any first arguments of its own, its
# number of votes and the signed ones.
expect_safe_runs() {
  example=$1 count=$2 first_signed=$3 seed=1
  for _ in $(seq 10); do
    begin
    signed=$first_signed
    for _ in $(seq 15); do
      rounds=
      for _ in $(seq "$count"); do draw_vote; done
      set -- $rounds
      while [ $# -gt 0 ] && conflicts "$1" "$2"; do shift 2; done
      cleared=$("$built"/$example $rounds 2>&1 | sed -n 's/ may be signed$//p')
      if [ "$cleared" != "${1:+$1->$2}" ]; then
        echo "$example$rounds: it cleared \"$cleared\", after $signed"
        exit 1
      fi
      signed="$signed $cleared"
    done
  done
}

# An example that's added has to be run here too.
[ "$(grep -c '^```stet' "$package/README.md")" = 3 ]

build_example 2 store
build_example 3 move

expect_safe_runs "guard validator.votes" 1 "10->11"
expect_safe_runs store 2 "10->11"
expect_safe_runs move 1 "10->11 11->12 10->13"

begin
expect "12->14 may be signed" move 12 14
expect "13->14 has the same target as recorded vote 12->14" move 13 14
expect "14->15 may be signed" move 14 15

# Making the first save never replaces one, and a missing one clears no vote.
expect "already exists" guard here.votes new
expect "no such file" guard missing.votes 1 2
