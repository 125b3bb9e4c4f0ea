# omens

A command that links invented calendars, moons and reigns to a game's turns.
