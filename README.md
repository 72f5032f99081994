# Parts That Must Fit

An inspection game, served over HTTP. SPEC.md describes it.
