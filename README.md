# All the Possible Project Teams

Counts, filters and draws the divisions of a class into project teams.
