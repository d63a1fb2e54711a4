// A date as someone meant it.
import time

// A browser reads a year that's typed as 26 as AD 26, which is before every test.
pub type FullDate = time.Date where it.year >= 1000, "Enter the year in full."
