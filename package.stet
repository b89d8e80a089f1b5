stet 55 sha384:26ddffcae810c9e652173bd82c143449b901fbec22662ef3d37be99e9c436ea6b13803723d2f2c6d0cbd96cded67af8a

// All that this program may access. If its code needs more, stet check says what to add.
// --reading and --writing are the paths in /proc at which a forked child opens its ends.
limits src/main.stet
  may run /proc/self/exe child *
  may edit $HOME/.local/state/pipes-in-slow-motion, $XDG_STATE_HOME/pipes-in-slow-motion, each $--writing
  may read each $--reading
