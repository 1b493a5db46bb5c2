// Gives the reader a survey, and takes its refusal apart for the tests.
import ./survey

pub data Refusal {
  message: Text,  // the whole of it, such as "exits[1]: is less than 200 mm wide"
  item: Text,     // what it names, such as "exits[1]"
}

// This is none if the survey is accepted.
pub fn of(source: Str) -> Refusal? {
  _ = survey.parse(source) catch e {
    return Refusal { message: e.message, item: e.message.cut(':').0 }
  }

  none
}

// Ways are looked for last, so nothing else is wrong with such a survey.
pub fn Refusal.is_for_no_way(self) -> Bool { @message.starts_with("{@item}: has no way ") }

// The item's index, if it's in this list of the survey's.
pub fn Refusal.index_in(self, list: Str) -> Int? {
  (try @item.strip_prefix("{list}[")).trim_suffix("]").to_int()
}
