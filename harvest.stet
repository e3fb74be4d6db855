// Advances a farming household week by week.
