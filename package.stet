stet 55 sha384:26ddffcae810c9e652173bd82c143449b901fbec22662ef3d37be99e9c436ea6b13803723d2f2c6d0cbd96cded67af8a

// All that this program may access. If its code needs more, stet check says what to add.
limits src/main.stet
  may run /proc/self/exe --helper *
  may read /proc
  // The case's private folder.
  may edit $TMPDIR, /tmp
  // A helper's files, in its working folder.
  may read inbox
  may edit diary, ledger, report.pipe, results, spool.pipe, trace-*.log
  // A class's records.
  may edit $--record
  may read $--marks
