// Makes a study from the groups' rows: one of names, and then the measurements.
part of sheet

// Returns none for an empty cell.
fn read_cell(cell: Str, line: Size, allows_comma: Bool, doubts_marks: Bool) -> Numeral? {
  if cell.is_empty() { return none }
  numeral = read_numeral(cell, allows_comma) else fail Problem.not_a_number(line, cell)
  if doubts_marks and numeral.places == 3 { fail Problem.unclear_mark(line, cell) }
  numeral
}

// A number isn't a name, or a file with no names would quietly lose its first measurements.
fn is_name(cell: Str) -> Bool { not cell.is_empty() and read_numeral(cell, true) is none }

fn study_of(rows: [Row], allows_comma: Bool, is_paired: Bool) -> Study {
  proved require every row in rows { row.first != "" or row.second != "" }
  claim succeeds == can_make_study(contents(rows), allows_comma, is_paired)
  claim if succeeds { is_study_of(result, contents(rows), is_paired) }
  claim if fails problem { is_fault_in(problem, rows, allows_comma) }

  names = rows.first() else fail Problem.empty
  if not is_name(names.first) or not is_name(names.second) { fail Problem.no_names(names.line) }

  doubts_marks = allows_comma and suggests_thousands(rows[1..])
  var firsts = List<Numeral>(), seconds = List<Numeral>()
  for at, row in rows[1..] {
    spec done = contents(rows[1..])[..at]

    invariant are_numerals_of(firsts, first_column(done))
    invariant are_numerals_of(seconds, second_column(done))
    invariant every cells in done {
      is_allowed_cell(cells.first, allows_comma, is_paired)
        and is_allowed_cell(cells.second, allows_comma, is_paired)
    }

    invariant not doubts_marks or not has_three_places(done)
    invariant not is_paired or (firsts.size == at and seconds.size == at)

    if read_cell(row.first, row.line, allows_comma, doubts_marks) is some(numeral) {
      firsts.push(numeral)
    }

    if read_cell(row.second, row.line, allows_comma, doubts_marks) is some(numeral) {
      seconds.push(numeral)
    }

    if is_paired and firsts.size != seconds.size { fail Problem.no_partner(row.line) }
  }

  first_size = GroupSize.of(firsts.size) else fail Problem.empty_group(names.first)
  second_size = GroupSize.of(seconds.size) else fail Problem.empty_group(names.second)
  numerals = firsts + seconds
  places = numerals.map(numeral => numeral.places).max() else panic("neither group is empty")
  Study {
    first_name: names.first,
    second_name: names.second,
    design: Design { first_size, second_size, is_paired },
    values: numerals.map(numeral => numeral.scaled_to(places)),
    places,
  }
}
