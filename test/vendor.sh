#!/bin/sh
# Follows README.md's steps in a service of its own that vendors its dependencies. It runs in the package's folder.
set -e

scratch=$(mktemp -d)
trap 'rm -r "$scratch"' EXIT
project=$PWD

# hosts.sh runs beside this and builds into hosts/go, so this has a copy.
mkdir -p "$scratch/source/remit" "$scratch/service"
cp hosts/go/go.mod "$scratch/source"
cp hosts/go/remit/*.* "$scratch/source/remit"
stet build remit.stet --lib c -o "$scratch/source/remit/lib"

cd "$scratch/service"
cat >go.mod <<END
module service

go 1.24

require remit v0.0.0

replace remit => ../source
END

# The service's two programs are README.md's example, just as it's shown, and the small caller.
sed -n '/^```go$/,/^```$/{/^```$/q;/^```go$/!p;}' "$project/README.md" >main.go
mkdir quotes
cp "$project/hosts/go/cmd/quotes/main.go" quotes
go mod vendor

# Whatever Stet builds has to be carried over, and nothing may reach back for the original.
diff -r ../source/remit/lib vendor/remit/remit/lib
rm -r ../source

go build -buildvcs=false -o example .
test "$(./example)" = 'Himal Express 1393 50021.40 2027-01-10'

go build -buildvcs=false -o small-caller ./quotes
./small-caller "$project/hosts/go/providers.json" 185000 2027-01-07 2027-01-10 2 >out
diff "$project/hosts/go/cmd/quotes/testdata/split.txt" out
