# Telescope Time Charges

An HTTP service that charges exoplanet programs for telescope time. It's being built from SPEC.md.
