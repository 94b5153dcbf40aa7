# riskpaths

A Stet package that finds routes that touch the least total risk when many edges can fail from one
cause, and pairs of routes with no cause in common.
