#!/bin/sh
# Builds the library for Go, and runs the Go tests and the small caller. It runs in the package's folder.
set -e

stet build remit.stet --lib c -o hosts/go/remit/lib
cd hosts/go
go vet ./...

# This experiment has Go check every pointer that is passed to the library.
GOEXPERIMENT=cgocheck2 go test -count=1 ./...

# The Go tests call the small caller's `run`. This is the built program, with its exit codes.
scratch=$(mktemp -d)
trap 'rm -r "$scratch"' EXIT
go build -buildvcs=false -o "$scratch/quotes" ./cmd/quotes
"$scratch/quotes" providers.json 50000 2027-01-07 2027-01-10 >"$scratch/out"
diff cmd/quotes/testdata/school_fees.txt "$scratch/out"
"$scratch/quotes" providers.json 185000 2027-01-07 2027-01-10 2 >"$scratch/out"
diff cmd/quotes/testdata/split.txt "$scratch/out"

# Takes a pattern for the reason, and then the arguments that follow the providers.
expect_refusal() {
  reason=$1
  shift
  status=0
  "$scratch/quotes" providers.json "$@" >"$scratch/out" 2>"$scratch/errors" || status=$?
  test "$status" = 1
  test ! -s "$scratch/out"
  grep -q "$reason" "$scratch/errors"
}

expect_refusal '^quotes: invalid request' 0 2027-01-07 2027-01-10
calendar='dates must be Gregorian and before 2070.*Bikram Sambat'
expect_refusal "$calendar" 50000 2027-01-07 2083-09-26
expect_refusal "$calendar" 50000 2083-09-23 2027-01-10
calendar='dates must be Gregorian and from 2000 on.*Hijri'
expect_refusal "$calendar" 50000 1448-07-29 2027-01-10
expect_refusal "$calendar" 50000 1448-02-30 2027-01-10
expect_refusal "$calendar" 50000 1999-12-31 2027-01-10
expect_refusal "$calendar" 50000 2027-01-07 1448-08-02
expect_refusal 'number of transfers' 185000 2027-01-07 2027-01-10 two
expect_refusal '^quotes: invalid request.*TransferCount' 185000 2027-01-07 2027-01-10 11
