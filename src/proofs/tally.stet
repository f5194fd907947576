part of tally
