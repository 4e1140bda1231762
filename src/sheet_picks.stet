// Checks the names in --first and --second, and finds their columns.
part of sheet

// The names of the two groups' columns.
pub type Picks { first: Text, second: Text } where first != "" and second != "" and first != second

pub table BadPicks | message: Str {
  just_one         | "--first and --second go together, so give both or neither"
  empty_name       | "--first and --second each need a column's name"
  same_name        | "--first and --second have to name different columns"
}

// Returns none if neither name is given.
pub fn Picks.of(first: Text?, second: Text?) -> Picks? {
  claim succeeds == match (first, second) {
    (some(one), some(other)) =>
      tidied(one) != "" and tidied(other) != "" and tidied(one) != tidied(other)
    else => first is none and second is none
  }

  claim if succeeds and first is some(one) and second is some(other) {
    result is some(picks) and picks.first == tidied(one) and picks.second == tidied(other)
  }

  if first is none and second is none { return none }
  (some(first_given), some(second_given)) = (first, second) else fail BadPicks.just_one
  (first_name, second_name) = (tidy(first_given), tidy(second_given))
  if first_name.is_empty() or second_name.is_empty() { fail BadPicks.empty_name }
  if first_name == second_name { fail BadPicks.same_name }
  Picks { first: first_name, second: second_name }
}

// Where the picked columns stand, counting from 0, and how many the first row has.
type Columns { first: Size, second: Size, count: Size } where first < count and second < count

fn Header.find(self, picks: Picks) -> Columns {
  spec names = @names.map(name => name.bytes)
  claim succeeds == (has_once(names, picks.first) and has_once(names, picks.second))
  claim if succeeds {
    result.first == position_of(names, picks.first)
      and result.second == position_of(names, picks.second)
      and result.count == names.size
  }

  wanted: List<Text> = [picks.first, picks.second]
  (some(first), some(second)) = (@names.find(picks.first), @names.find(picks.second)) else {
    missing = wanted.filter(name => not @names.has(name))
    fail Problem.no_column(@line, missing, @names.filter(name => not name.is_empty()))
  }

  for name in wanted {
    if @names.count(other => other == name) > 1 { fail Problem.repeated_name(@line, name) }
  }

  Columns { first, second, count: @names.size }
}
