A recording of Alice's Adventures in Wonderland.
