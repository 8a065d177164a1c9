stet 55 sha384:26ddffcae810c9e652173bd82c143449b901fbec22662ef3d37be99e9c436ea6b13803723d2f2c6d0cbd96cded67af8a

// All that this program may access. If its code needs more, stet check says what to add.
limits src/main.stet
  // The pipes and the progress are kept beside the paths that are given, as in PIPE.pipes, and no
  // narrower line covers such names. No path ever comes from the template or the table.
  may edit anything
  only src/inputs, src/named_pipes, src/progress_file may use files
