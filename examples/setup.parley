secret key
deadline 10s

wait for "Accept the license? [y/n] "
send "y"
wait for "Install into [{?folder}]: "
send "{folder}-staging"

register:
  wait for "License key: "
  send visible "{key}"
  wait 5m
    on "server is busy" retry register 3 times
    on "error: {?why}\n" fail "setup said: {why}"
    on "Installed version {?version} "
  print "{version}"
  done
