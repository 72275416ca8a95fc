// Keeps a channel's running order, for a playout daemon in C.
