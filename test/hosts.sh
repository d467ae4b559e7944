#!/bin/sh
set -e
# Builds the library for Go, and runs the Go tests. It starts in the project's folder.

stet build --lib c appeals.stet -o hosts/go/appeals/lib
cd hosts/go
go vet ./...
go test -count=1 ./...
