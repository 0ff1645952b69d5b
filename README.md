# Updates for Sleeping Laptops

A library, called from Go, that rolls an update across invented laptops. SPEC.md describes it.
