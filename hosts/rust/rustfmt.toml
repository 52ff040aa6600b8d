max_width = 120
use_small_heuristics = "Max"
