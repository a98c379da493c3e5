// The times that a reversal covers.
import server/http

// From `from` through `to`, or from then on.
pub data Period { from: Moment, to: Moment? }
pub Period is http.Query { null_is_none = false }

pub fn Period.includes(self, at: Moment) -> Bool {
  @from <= at and (@to is none or (@to is some(to) and at <= to))
}
