// Dates and times as the API takes them.
import time { Date }

// The range catches a mistyped year.
pub type CourtDate = Date where 2000 <= it.year <= 2199, "must be in the years 2000 to 2199"
