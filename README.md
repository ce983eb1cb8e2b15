# plateaus
A Stet package that describes an endless series of readings as a fixed number of flat segments.
