// Stet proves a library through this file, so it imports each file of rules.

import ./rules/every_table
import ./rules/margin
import ./rules/ordinary_tables
import ./rules/sparing_tables
