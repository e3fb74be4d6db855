// Advances a farming household week by week. Rust calls the exports of these two modules.

import ./farm/advance
import ./farm/hindsight
