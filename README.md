# pruning
A Stet package that grows woody plants season by season, so that cutting or tying a branch changes later growth.
