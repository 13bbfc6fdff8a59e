# What the Cub Saw
A bear foraging game for the terminal, played over generations.
