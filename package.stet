stet 55 sha384:26ddffcae810c9e652173bd82c143449b901fbec22662ef3d37be99e9c436ea6b13803723d2f2c6d0cbd96cded67af8a

// All that this program may access. If its code needs more, stet check says what to add.
limits src/main.stet
  may read args

  // The lock file is beside the press file, wherever that really is, and no list of places can say
  // so. That rules out `may connect to config` too, so the last three lines do the limiting.
  may edit anything
  may connect to anything
  only src/press_lock may use files except files.read
  only src/press_lock may use system.any_path
  nobody may use other opt-outs
