stet 55 sha384:26ddffcae810c9e652173bd82c143449b901fbec22662ef3d37be99e9c436ea6b13803723d2f2c6d0cbd96cded67af8a

// All that this program may access. If its code needs more, stet check says what to add.
limits src/main.stet
  may run nothing

  // The program edits only the save file and FILE.lock beside it. No list can name that lock when
  // --save chooses the file, so one small module is the only one that may use files.
  may edit anything
  only src/save_file may use files

  // The screen and the workers' minds can't look at the real town.
  only src/chart, src/crew, src/game may use src/town.stet
