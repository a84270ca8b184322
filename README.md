# Substituting Counsel

A court service that replaces a lawyer across selected cases. It's an HTTP API on Postgres.
