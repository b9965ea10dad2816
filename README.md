# gapfill

Tracks missing seismometer data, and retrieves it before the stations overwrite it.
