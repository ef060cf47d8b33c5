# Peak in November

A cross-country coaching game, as an HTTP service. SPEC.md describes it.
