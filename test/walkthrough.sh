#!/bin/sh
set -e
# Drives the built server over real sockets, and kills it partway through.

start() {
  ADMIN_NAME=root ADMIN_PASSWORD='a long secret' "$PROGRAM" >>server.log 2>&1 &
  server=$!
  curl -sf --retry 30 --retry-delay 1 --retry-all-errors -o /dev/null "$URL/healthz"
}

# Arguments: the method, the path, the body, the expected status and a text that the reply has.
call() {
  status=$(curl -s -o reply -w '%{http_code}' -X "$1" "$URL$2" ${3:+--json "$3"} \
    -H "Authorization: Bearer $token")
  if [ "$status" != "$4" ] || ! grep -qF "$5" reply; then
    echo "$1 $2 got $status: $(cat reply)"
    exit 1
  fi
}

trap 'kill $server 2>/dev/null || true' EXIT
start
token=$(curl -sf "$URL/login" --json '{"name":"root","password":"a long secret"}' |
  sed 's/.*"token":"\([^"]*\)".*/\1/')

for path in /types/room /chains/lux /chains/inn /countries/jp; do
  call PUT $path '{"name":"A name"}' 201 'A name'
done
call PUT /hotels/osaka '{"name":"Osaka","chain":"inn","country":"jp"}' 201 Osaka
call PUT /standards/group/room/area '{"kind":"decimal","required":true,"min":10}' 200 '"value":10'
call PUT /standards/chain:lux/room/area '{"min":30}' 200 '"value":30'
call PUT /standards/country:jp/room/area '{"max":25}' 200 '"value":25'
call PUT /hotels/osaka/records/room/101 '{"values":{"area":20.5}}' 201 '"area":20.5'

# The longest choice list, and one that's too long.
call PUT /standards/group/room/floor "{\"kind\":\"integer\",\"choices\":[$(seq -s, 500)]}" 200 ',500]'
call PUT /standards/group/room/floor "{\"kind\":\"integer\",\"choices\":[$(seq -s, 501)]}" 400 choices

kill -9 $server
wait $server || true
start
call GET /hotels/osaka/standards/room '' 200 '"min":10,"max":25'
call GET /hotels/osaka/rebranding/lux '' 200 '"id":"101"'
call PUT /hotels/osaka '{"name":"Osaka","chain":"lux","country":"jp"}' 409 '"error":"clash"'

kill $server
wait $server
