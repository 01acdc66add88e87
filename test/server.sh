# What the scripts share. Sourcing this starts the built server, and signs in as its plot leader.
# It has no #! line, so that it isn't run as a test itself.
set -eu

# It's about noon in this zone, so the date doesn't change partway through.
export TZ="NOON$(expr "$(date -u +%H)" - 12 || true)"
ADMIN_EMAIL=leader@example.com ADMIN_PASSWORD=a-password timeout 300 "$PROGRAM" 2>server.log &
server=$!
trap 'kill $server' EXIT

# Takes the status that's expected, the call's name, and curl's arguments. The body that comes back
# is left in the file `reply`.
call_expecting() {
  status=$1 name=$2
  shift 2
  measures=$(curl -sS -b cookies -c cookies -H "Origin: $URL" -o reply \
    -w '%{http_code} in %{time_total} s, with %{size_download} bytes' "$@" "$URL/_calls/$name")
  echo "$name got $measures"
  [ "${measures%% *}" = "$status" ] || { head -c 500 reply; exit 1; }
}

call() { call_expecting 200 "$@"; }
call_refused() { call_expecting 400 "$@"; }

curl -sf --retry 30 --retry-delay 1 --retry-connrefused -o reply "$URL/healthz"
call account/sign_in --json '{"email": "leader@example.com", "password": "a-password"}'
