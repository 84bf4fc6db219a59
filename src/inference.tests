import ./sites { CodeField, Heading, Value }

// Each row is a code's number of records, and then how many are valid in each reading.
fn counts_of(rows: [List<Size>]) -> List<Counts> {
  rows.map(row => Counts { records: row[0], valid: copy row[1..] })
}

fn verdicts(rows: [List<Size>]) -> List<Verdict> {
  codes = counts_of(rows)
  common = codes.filter(code => code.records >= 5)
  codes.map(code => verdict(code, common, 5))
}

// In these tests the readings are text, a date and a packed number, in that order.
test "a date wins over text, where another code is text alone" {
  expect verdicts([[100, 100, 0, 0], [100, 100, 100, 0], [100, 0, 0, 100]])
    == [:reading(0), :reading(1), :reading(2)]
}

test "a few damaged dates don't make the rest text" {
  expect verdicts([[100, 100, 0], [100, 100, 90]])[1] == :reading(1)
}

test "a code that's partly dates gets no rule" {
  expect verdicts([[100, 100, 0], [100, 100, 100], [100, 100, each(11, 50, 89)]])[2] == :mixed
  expect verdicts([[100, 100, 30, 0], [100, 0, 0, 100]]) == [:mixed, :reading(2)]
}

test "packed digits that are often text by chance still win" {
  expect verdicts([[100, 100, 0, 0], [100, 40, 0, 100]]) == [:reading(0), :reading(2)]
}

test "readings that the file can't tell apart get no rule" {
  expect verdicts([[100, 100, 100, 0], [100, 0, 0, 100]]) == [:tied, :reading(2)]
  expect verdicts([[100, 100, 99]]) == [:tied]
  expect verdicts([[100, 100, 0], [100, 0, 100], [100, 100, 100]])[2] == :tied
}

test "a rare code gets no rule, and supports none" {
  expect verdicts([[4, 4, 0], [100, 100, 100]]) == [:too_few, :tied]
}

// `Share` is how many of a code's 20 records a reading is valid in.
table Share    | valid: Size {
  never_valid  | 0
  seldom       | 2
  half         | 10
  mostly       | 18
  always_valid | 20
}

test "the order of the readings makes no difference" (codes: List<[Share; 3]>) {
  forward = verdicts(codes.map(shares => [20, shares[0].valid, shares[1].valid, shares[2].valid]))
  backward = verdicts(codes.map(shares => [20, shares[2].valid, shares[1].valid, shares[0].valid]))
  expect backward == forward.map(each => if each is :reading(i) { :reading(2 - i) } else { each })
}

// Each field is a list of rows, and they all add up to the same totals.
fn ranking(fields: [List<List<Size>>]) -> List<Int> {
  first = fields[0]
  totals = counts_of([List.filled_by(3, column => Size(first.sum(row => row[column])))])[0]
  field_counts = fields.map(rows => {
    var by_code = Map<Value, Counts>()
    for code, counts in counts_of(rows) { by_code[Value { first: u64(code) }] = counts }
    first_field = Frozen.of(CodeField { path: "", offset: 0, size: 1, strides: [] })
    FieldCounts { heading: Heading { first: first_field }, by_code }
  })

  evidence = Evidence { totals, ambiguous: 0, unreadable: 0, fields: field_counts }
  predictors(evidence, 5).map(each => each.field)
}

test "the simplest field that predicts best comes first, and noise is left out" {
  noise: List<List<Size>> = [[50, 27, 23], [50, 23, 27]]
  constant: List<List<Size>> = [[100, 50, 50]]
  serial = List.filled_by(100, i => List.filled_by(3, column => Size(Int(column != 1 + i % 2))))
  rough: List<List<Size>> = [[50, 45, 5], [50, 5, 45]]
  finer: List<List<Size>> = [[25, 25, 0], [25, 25, 0], [50, 0, 50]]
  exact: List<List<Size>> = [[50, 50, 0], [50, 0, 50]]
  expect ranking([noise, constant, serial, rough, finer, exact]) == [5, 4, 3]
}

test "nothing predicts what never varies" { expect ranking([[[50, 50, 0], [50, 50, 0]]]) == [] }
