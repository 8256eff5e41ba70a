// People choose between fittings, blocks and layouts by their names alone.
