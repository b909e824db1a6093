# The Mirror Escape

A TCP server for a game for two, which SPEC.md describes.
