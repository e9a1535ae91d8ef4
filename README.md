# preimage

A Stet package that works backward through a chain of rounded floating-point steps, to find exactly which raw inputs will pass a comparison.
