# Docking the Long Way

Dock a supply craft with an orbiting station, in a terminal. SPEC.md describes the game.
