# Open Another Register
A shop floor in the terminal, on which a grocery's manager tries line layouts, express lanes and
staff breaks against the same stream of shoppers.
