// Advances a farming household week by week.

import ./farm/advance
