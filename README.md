# defaultmap

A Stet package for maps in which every possible key has a value, stored as one default and its exceptions.
