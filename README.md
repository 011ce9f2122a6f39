# howfar

Aligns recorded event traces with a model of the intended procedure, and finds the cheapest
explanation in skipped and extra steps.
