stet 55 sha384:26ddffcae810c9e652173bd82c143449b901fbec22662ef3d37be99e9c436ea6b13803723d2f2c6d0cbd96cded67af8a

// All that this program may access. If its code needs more, stet check says what to add.
limits src/main.stet
  may edit $1
  // Beyond the site and the bundle, it only looks for a .publish in each folder above the site, and
  // at its own capabilities in /proc.
  may read anything
  only src/nesting may use system.any_path
  // The umask is cleared, so whatever was made without a mode would be open to everyone.
  only src/permissions may use io.Folder.make_folders, io.Folder.create_new, io.Folder.open_to_write
