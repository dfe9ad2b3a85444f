A recording of Emma.
