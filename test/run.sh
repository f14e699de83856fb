#!/bin/bash
# Runs the built server on real sockets: the largest sale, deposit and limit, a meter that's replaced
# many times and put back, a kill, many vendors at one meter, a vendor that leaves its connections
# open, and SIGTERM. The test runner sets PROGRAM and PORT.
set -e
umask 022
trap 'kill "$pid" 2> /dev/null || true' EXIT

vendor_count=20
sales_each=5
token() { echo "$1-0123456789abcdef"; }
VENDORS=$(for i in $(seq $vendor_count); do echo "shop$i:$(token "shop$i")"; done | paste -sd,)
export VENDORS SUPPLIERS="office:$(token office)" DATA=data

start_server() {
  (ulimit -n 1024; exec "$PROGRAM" --listen "127.0.0.1:$PORT") &
  pid=$!
  for _ in $(seq 300); do
    (exec 3<> "/dev/tcp/127.0.0.1/$PORT") 2> /dev/null && return
    sleep 0.1
  done
  echo "the server didn't start"; exit 1
}

# Reads up to a line that begins with OK or ERR, into $reply.
receive() {
  reply=
  while read -r -t 30 line <&3; do
    reply+="$line"$'\n'
    case $line in OK* | ERR*) return ;; esac
  done
  echo "the reply was cut off: $reply"; exit 1
}

send() { printf '%s\n' "$1" >&3; receive; }

# Sends $1, and exits with an error unless the reply contains $2.
check() {
  send "$1"
  [[ $reply == *"$2"* ]] || { echo "$1 gave $reply"; exit 1; }
}

# Connects on file descriptor 3, in role $1 as $2.
sign_in() {
  exec 3<> "/dev/tcp/127.0.0.1/$PORT"
  receive
  check "$1 $(token "$2")" "HELLO $2"
}

# Sends TODAY, again if midnight in South Africa came in between.
trust_clock() {
  send "TODAY $(TZ=SAST-2 date +%F)"
  [[ $reply == OK* ]] || check "TODAY $(TZ=SAST-2 date +%F)" OK
}

start_server

# The largest payment, through as many steps as there can be, at the lowest price.
big=9999999999999
sign_in SUPPLIER office
trust_clock
check "TARIFF $(for i in $(seq 2 10); do printf '%s00000@0.01 ' "$i"; done)0.01" OK
for request in "REGISTER $big" "ALLOWANCE $big 1000" "ARREARS $big 10000000 1"; do
  check "$request" OK
done

reference=$(printf 'R%.0s' $(seq 32))
for request in "DEPOSIT shop1 $reference 10000000" "LIMIT shop1 10000000"; do
  check "$request" OK
done

sign_in VENDOR shop1
check "METER $big" OK
check "AMOUNT 100000" "UNITS 9901000.0 kWh"
[ "$(grep -c ^ENERGY <<< "$reply")" = 10 ]
check "CONFIRM 1" VOUCHER
voucher=$(grep ^VOUCHER <<< "$reply")

# The saved data has vouchers in it, so only its owner may read it.
readable=$(find data -perm /077)
[ -z "$readable" ] || { echo "others may read $readable"; exit 1; }

# That meter is replaced, and so is each new one in its turn. Half of them are registered first.
sign_in SUPPLIER office
latest=$big
for _ in $(seq 200); do
  if ((latest % 2)); then check "REGISTER $((latest - 1))" "OK Saved."; fi
  check "REPLACE $latest $((latest - 1))" "OK Saved."
  latest=$((latest - 1))
done

kill -9 "$pid"
wait "$pid" 2> /dev/null || true
start_server
sign_in VENDOR shop1
check "METER $big" "ERR unfinished"
check STATUS "$voucher"
check STATUS "WARNING"
check "CONFIRM 1" "$voucher"
check "DONE 1" OK
check "CASHUP 1" "ENERGY R99000.00 for 9900000.0 kWh"
check BALANCE "taken R100000.00, deposited R10000000.00, ahead R9900000.00, limit R10000000.00"
check "METER $big" "ERR replaced"
check "METER $latest" "ARREARS R9999000.00 owed, at 1%"

# All of those replacements are undone, from the last to the first.
sign_in SUPPLIER office
check "CHARGES $latest 10000000" "ERR too_much"
check "CHARGES $latest 0" "OK Saved."
while [ "$latest" != $big ]; do
  check "UNREPLACE $((latest + 1)) $latest" "OK Saved."
  check "METER $latest" "ERR unregistered"
  latest=$((latest + 1))
done
check "METER $big" "ARREARS R9999000.00 owed, at 1%"

# Every vendor sells to one meter at once, and quotes again whenever another got there first.
home=04123456789
sign_in SUPPLIER office
for request in "TARIFF 50@2 4" "REGISTER $home" "ALLOWANCE $home 50"; do check "$request" OK; done

sell() {
  sign_in VENDOR "$1"
  local sold=0 number
  while [ $sold -lt $sales_each ]; do
    check "METER $home" OK
    check "AMOUNT 20" QUOTE
    read -r _ number _ <<< "$reply"
    send "CONFIRM $number"
    if [[ $reply == "ERR stale"* ]]; then
      check "CANCEL $number" OK
    else
      echo "$reply" >> "$1.receipts"
      check "DONE $number" OK
      sold=$((sold + 1))
    fi
  done
}

sellers=()
for i in $(seq $vendor_count); do
  sell "shop$i" &
  sellers+=($!)
done
for seller in "${sellers[@]}"; do wait "$seller"; done

# Of R2000, R100 buys the 50 cheap kWh and the rest buys 475.
check "METER $home" "BOUGHT 525.0 kWh"
[ "$(cat ./*.receipts | grep -c ^FREE)" = 1 ]
[ "$(cat ./*.receipts | grep ^VOUCHER | sort -u | wc -l)" = $((vendor_count * sales_each)) ]

# Each vendor took R100 of that.
for i in $(seq 2 $vendor_count); do
  sign_in VENDOR "shop$i"
  check "CASHUP 1" "TAKEN R100.00"
done

sign_in SUPPLIER office
check "VOID $reference" OK
check BALANCE "ACCOUNT shop1 taken R100100.00, deposited R0.00, owes R100100.00,"
[ "$(grep -c 'owes R100.00, limit none, cash-ups 1$' <<< "$reply")" = $((vendor_count - 1)) ]

# A faulty till signs in more often than the server has room for, and never closes a connection.
(
  ulimit -n 1024
  exec 3<&-
  accepted=0
  for _ in $(seq 900); do
    exec 3<> "/dev/tcp/127.0.0.1/$PORT" {kept}<&3
    receive
    [[ $reply == OK* ]] && send "VENDOR $(token shop1)"
    case $reply in
      HELLO*) accepted=$((accepted + 1)) ;;
      "ERR busy"*) ;;
      *) echo "signing in gave $reply"; exit 1 ;;
    esac
  done

  sign_in VENDOR shop2
  sign_in SUPPLIER office
  [ $accepted = 20 ] || { echo "one vendor signed in $accepted times"; exit 1; }
)

kill "$pid"
wait "$pid" || { echo "the server didn't exit cleanly on SIGTERM"; exit 1; }
