# staircase

A compact history of a validator's votes, which catches a new vote that conflicts with an old one.
