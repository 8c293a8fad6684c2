# conntable

A connection table for homemade transports, which opens and closes connections as SPEC.md describes.
