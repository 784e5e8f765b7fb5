// The prover starts from a file of this name, and covers the modules that it imports from this
// folder and below. The sample game leads to all of them.

import ./proofs/sample_game
