# Simulation restart file thinner

An HTTP service that stores simulation checkpoints, and thins them to a budget. SPEC.md describes it.
