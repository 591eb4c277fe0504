stet 55 sha384:26ddffcae810c9e652173bd82c143449b901fbec22662ef3d37be99e9c436ea6b13803723d2f2c6d0cbd96cded67af8a

// All that this program may access. If its code needs more, stet check says what to add.
limits src/main.stet
  // A helper's descriptor is a link in /proc that may lead to any file.
  may read anything
  may edit $--notices
  // The operator names the scanning program, and supplies the check's shell command.
  may run $1 *, /bin/sh -c *
  only src/main may use exec.any_program
  only src/processes may use system.any_path, system.Path.any_links
