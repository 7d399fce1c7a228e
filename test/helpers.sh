# What the scripts in this folder share. It has no #! line, so it isn't run as a test.

# Runs the built program, which has 20 seconds.
run() { timeout 20 "$PROGRAM" "$@"; }

# expect NAME GOT WANTED
expect() {
  [ "$2" = "$3" ] || { echo "$1: expected '$3', but got '$2'"; exit 1; }
}

# same CHECKSUM ARGUMENTS... checks the output against what cksum once printed for it.
same() {
  checksum=$1
  shift
  expect "$*" "$(run "$@" | cksum)" "$checksum"
}

# finds_nothing MESSAGE ARGUMENTS... checks that the program exits with 1, and gives that reason.
finds_nothing() {
  message=$1
  shift
  code=0
  run "$@" 2> error || code=$?
  expect "$*" "$code $(cat error)" "1 juggle: $message"
}
