stet 55 sha384:26ddffcae810c9e652173bd82c143449b901fbec22662ef3d37be99e9c436ea6b13803723d2f2c6d0cbd96cded67af8a

// All that this program may access. The stages themselves have all of the user's rights.
limits src/main.stet
  may run /bin/sh -c *
  may edit $--save
  only src/chain may use programs
  only src/chain may use exec.any_program
  only src/blame, src/starts may use src/findings.Finding.new
