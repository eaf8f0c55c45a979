#!/bin/sh
# Builds the library for Go, and runs the Go tests. It runs in the package's folder.
set -e

stet build remit.stet --lib c -o hosts/go/remit/lib
cd hosts/go
go vet ./...

# This experiment has Go check every pointer that is passed to the library.
GOEXPERIMENT=cgocheck2 go test -count=1 ./...
