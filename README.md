# pixelarray
An emulator for a grid of one-bit processors, one for each pixel of a display panel. SPEC.md describes it.
