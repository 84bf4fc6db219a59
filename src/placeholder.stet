// What a date's field may hold to say that there's no date.

pub table Placeholder | word: Str {
  spaces              | "SPACES"
  low_values          | "LOW-VALUES"
  high_values         | "HIGH-VALUES"
  zeros               | "ZEROS"
  nines               | "NINES"
}

pub fn named(word: Str) -> Placeholder? { Placeholder.all.first_where(each => each.word == word) }
