# Print the House in Laps

A terminal game in which you steer the nozzle of a building printer around a floor plan.
