// What a caller may ask of a list that's in order of time.
import server/http
import ./clock { CourtDate, first_date }

pub type PageSize = Int where 1 <= it <= 1_000

// `cursor` is the `next` of the page before.
pub data Wanted is http.Query {
  from: CourtDate = first_date,
  cursor: Text = "",
  limit: PageSize = 100,
}
