#!/bin/sh
# Follows README.md's steps in a service of its own that vendors its dependencies. It runs in the package's folder.
set -e

scratch=$(mktemp -d)
trap 'rm -r "$scratch"' EXIT
project=$PWD

# hosts.sh runs beside this and builds into hosts/go, so this has a copy.
mkdir -p "$scratch/source/remit" "$scratch/service"
cp hosts/go/go.mod "$scratch/source"
cp hosts/go/remit/*.* "$scratch/source/remit"
stet build remit.stet --lib c -o "$scratch/source/remit/lib"

cd "$scratch/service"
cat >go.mod <<END
module service

go 1.24

require remit v0.0.0

replace remit => ../source
END

# The service's main is README.md's first example.
{
  echo 'package main; import ("fmt"; "log"; "time"; "remit/remit"); func main() {'
  sed -n '/^```go$/,/^```$/{/^```$/q;/^```go$/!p;}' "$project/README.md"
  echo '}'
} >main.go

go mod vendor
go build -buildvcs=false -o example .
test "$(./example)" = 'Himal Express 1393 50021.40 2027-01-10'
