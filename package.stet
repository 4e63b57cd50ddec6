stet 55 sha384:26ddffcae810c9e652173bd82c143449b901fbec22662ef3d37be99e9c436ea6b13803723d2f2c6d0cbd96cded67af8a

// All that this program may access.
limits src/main.stet
  may listen on ($HOST or 127.0.0.1):($PORT or 8080)
  may connect to $DATABASE_URL, $SMTP
  may read /etc/localtime, /usr/share/zoneinfo

  // One module says which rows a statement can reach.
  only src/access may use server/tables
  only src/ledger may use src/access.whole_ledger, src/access.all_closures, src/access.all_sessions
  only src/ledger may use src/access.all_missed
  only src/confirming may use src/access.all_parent_tokens, src/access.parent_on_file
  nobody may use db.unchecked
