# layers

A layer stack for painting programs, as a Stet package.
