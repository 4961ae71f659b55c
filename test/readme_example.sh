#!/bin/sh
set -e
# Runs README.md's example against the built server. Each status has to be the one in its comment.

sed -n '/^```sh$/,/^```$/p' "$(dirname "$0")/../README.md" |
  sed -e '/^```/d' -e "s|^url=.*|url=$URL|" >example.sh

ADMIN_NAME=root ADMIN_PASSWORD='a long secret' "$PROGRAM" >server.log 2>&1 &
server=$!
trap 'kill $server; wait $server' EXIT
curl -sf --retry 30 --retry-delay 1 --retry-all-errors -o /dev/null "$URL/healthz"

sh -e example.sh >replies
sed -n 's/.*  # \([0-9]*\)$/\1/p' example.sh >expected
sed 's/.* //' replies | diff expected -
grep -qF '"min":10,"max":25' replies
grep -q '"can_rebrand":false.*"id":"101"' replies
grep -q '"can_rebrand":true.*"failing":{"items":\[\]' replies
tail -n 1 replies | grep -qF '"min":20,"max":25'
