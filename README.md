# Parcel fields that divide

An HTTP service for a land registry, which SPEC.md describes. It's being built.
