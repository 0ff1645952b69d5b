#!/bin/sh
# Builds the library for Go, and runs the Go package's tests. It runs in the package's folder.
set -e

stet build rollout.stet --lib c -o hosts/go/lib
cd hosts/go
go vet ./...
go test -count=1 ./...
