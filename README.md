# Dirty page dispatch server

A TCP server that hands batches of a guest's dirty pages to waiting senders. SPEC.md describes it.
