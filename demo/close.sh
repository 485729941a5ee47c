#!/bin/sh
# A pretend quarterly close. The argument is how many seconds the bank feeds take.
set -e

stage() (
  name=$1
  shift
  echo "[$(date +%T)] Starting $name"
  "$@"
  echo "[$(date +%T)] Finished $name"
)

extract() {
  stage ledgers sleep 1
  stage "bank feeds" sleep "$1"
}

consolidate() {
  stage currency sleep 1.8
  stage eliminations sleep 0.5
}

stage extract extract "${1:-2}"
stage consolidate consolidate
stage publish sleep 1
