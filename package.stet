stet 55 sha384:26ddffcae810c9e652173bd82c143449b901fbec22662ef3d37be99e9c436ea6b13803723d2f2c6d0cbd96cded67af8a

// All that this program may access. If its code needs more, stet check says what to add.
// Check warns that it can't trace a host, since src/address calls `Url.of_query`. That only gives a
// query at $2, so don't add a host for it.
limits src/main.stet
  may read $1
  may connect to $2 with SERVICE_TOKEN
  only src/empty_token may use web.any_plaintext_address
  only src/token may use src/empty_token.stet
