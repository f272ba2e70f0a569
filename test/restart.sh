#!/bin/bash
# Checks that the built server remembers a driver after a kill, and stops cleanly on SIGTERM.
# The test runner sets PROGRAM and PORT.
set -e
trap 'kill "$pid" 2> /dev/null || true' EXIT

connect() { exec 3<> "/dev/tcp/127.0.0.1/$PORT"; }

start_server() {
  "$PROGRAM" --listen "127.0.0.1:$PORT" &
  pid=$!
  for _ in $(seq 300); do
    (connect) 2> /dev/null && break
    sleep 0.1
  done
  connect
}

# Sends $1, and reads until a line contains $2. That line is left in $line.
ask() {
  printf '%s\r\n' "$1" >&3
  while read -r -t 20 line <&3; do
    [[ $line == *"$2"* ]] && return
  done
  echo "'$1' never got '$2'"
  exit 1
}

start_server
ask 'new ann' 'login ann '
login=$line
ask '' 'Welcome, ann.'

kill -9 "$pid"
wait "$pid" 2> /dev/null || true
start_server
ask "$login" 'Welcome back, ann.'

kill "$pid"
wait "$pid"
