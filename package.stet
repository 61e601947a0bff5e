stet 55 sha384:26ddffcae810c9e652173bd82c143449b901fbec22662ef3d37be99e9c436ea6b13803723d2f2c6d0cbd96cded67af8a

// All that this program may access. If its code needs more, stet check says what to add.
limits src/main.stet
  may read args, /dev/stdin
  may edit $--out
  only src/main may use files

// This script writes a model, runs the built program, and reads what that wrote.
limits test/full_size.stet
  may run $PROGRAM *
  may read plan.nc
  may edit model.stl
  only test/full_size may use files
