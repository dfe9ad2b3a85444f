A recording of Catriona.
