A recording of Through the Looking-Glass.
