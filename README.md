# Quiet Starting Boards

Counts the ways to fill a tile-matching level with no ready-made line, and deals them evenly.
