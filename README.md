# strata
A package that generates endless worlds chunk by chunk, in layers, so that the order of exploration
never changes the result.
