A recording of Kidnapped.
