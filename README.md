# Refrigerant Recovery Logger
Tracks the fill of recovery cylinders against each refrigerant's 80% limit. SPEC.md describes it.
