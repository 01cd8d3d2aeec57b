# Pieces for the Mosaic

An HTTP service that runs the piecework queue of one zellige workshop.
