# Over the Top Mount

A TCP server that shares one simulated elevation-over-azimuth mount among a club's tracking programs.
