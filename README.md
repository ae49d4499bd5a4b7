# Bridge Cable Fatigue Tally

An HTTP service that counts load cycles in bridge cables by the rainflow method, and totals the wear
caused during each stage of replacement work.
