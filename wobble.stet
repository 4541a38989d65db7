// Learns how a load swings from the ringing left after each move, and splits later commands into
// timed parts whose vibrations cancel.

pub module
