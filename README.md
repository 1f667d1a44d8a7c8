# Kitchen Marble Run

A game for three to six players, who build one marble coaster face down and bet on where the
marbles will stop. It's a TCP server that players reach with a plain line-by-line client.
