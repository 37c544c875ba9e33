# Interpreters for remote hearings

An HTTP service on Postgres that finds interpreters for a court's remote hearings. See SPEC.md.
