#!/bin/bash
# Runs the built server on real sockets. The test runner sets PROGRAM and PORT.
set -e
trap 'kill "$pid" 2> /dev/null || true' EXIT
export TOKENS=fay:token-of-sixteen-fay

# Opens a connection as file descriptor 3.
connect() { exec 3<> "/dev/tcp/127.0.0.1/$PORT"; }

# Sends the request $1, and exits with an error unless the reply's first line is $2.
expect_reply() {
  printf '%s\n' "$1" >&3
  read -r -t 20 reply <&3 || reply='no reply'
  [ "$reply" = "$2" ] || { echo "$1 gave $reply"; exit 1; }
}

start_server() {
  "$PROGRAM" --listen "127.0.0.1:$PORT" --finance fay &
  pid=$!
  for _ in $(seq 200); do
    (connect) 2> /dev/null && break
    sleep 0.1
  done
  connect
  expect_reply 'LOGIN token-of-sixteen-fay' 'OK user=fay role=finance'
}

# Exits with an error unless the server, given the other arguments, exits with the code $1.
expect_exit() {
  local code=0
  timeout 20 "$PROGRAM" --listen 127.0.0.1:0 "${@:2}" || code=$?
  [ "$code" = "$1" ] || { echo "${*:2} exited with $code"; exit 1; }
}

expect_exit 2
expect_exit 2 --finance nobody
TOKENS="$TOKENS,Ann/x:token-of-sixteen-ann" expect_exit 2 --finance fay

start_server
expect_exit 3 --finance fay
expect_reply 'PERSON maya 60000 25 3 2027-07' OK

# What was confirmed survives a kill.
kill -9 "$pid"
wait "$pid" 2> /dev/null || true
start_server
expect_reply PEOPLE 'OK cursor=1 rows=1'

kill "$pid"
wait "$pid" || { echo "it didn't exit cleanly on SIGTERM"; exit 1; }
