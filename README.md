# pricing
A package that applies promotions and tax to batches of shopping carts, and spreads each discount
across the lines so that refunds come out right.
