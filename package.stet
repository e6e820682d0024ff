stet 55 sha384:26ddffcae810c9e652173bd82c143449b901fbec22662ef3d37be99e9c436ea6b13803723d2f2c6d0cbd96cded67af8a

// All that this program may access. If its code needs more, stet check says what to add.
limits src/main.stet
  // Listing the folders would refuse a link to the project that's inside a fallback, as ~/film is
  // inside ~. Every change is made below one of the given folders, by calls that follow no link.
  may edit anything
  // This names an account that isn't in /etc/passwd, and is only run if $USER is unset.
  may run /usr/bin/id -un
  only src/accounts may use programs
