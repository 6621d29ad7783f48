stet 55 sha384:26ddffcae810c9e652173bd82c143449b901fbec22662ef3d37be99e9c436ea6b13803723d2f2c6d0cbd96cded67af8a

// All that this program may access. If its code needs more, stet check says what to add.
limits src/main.stet
  // The two files are listed by name so that either can be a link to somewhere else.
  may read $1, $1/reports.json, $1/holidays.txt, /etc/localtime, /usr/share/zoneinfo
  may edit $1/lock, $1/journal, $1/runs
  may listen on $1/socket
  may connect to $1/socket
  // The team names each report's command in reports.json, which this program can't edit.
  may run anything
  only src/runner may use exec.any_program
