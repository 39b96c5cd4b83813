// How much one researcher may add to the desk.
