// The model. It treats each report as a linear equation in the entries, and solves them by Gaussian
// elimination, so it knows nothing of boundaries, chains or graphs.

pub const entry_count = 7

// The entries in start..end add up to total.
pub data Equation { start: Int, end: Int, total: Int }

// A coefficient for each entry, and then the right-hand side.
fn row_of(equation: Equation) -> List<i128> {
  var row = List.filled(entry_count + 1, i128(0))
  for entry in equation.start..equation.end { row[entry] = 1 }
  row[entry_count] = equation.total
  row
}

fn pivot_of(row: [i128]) -> Int? {
  row[..entry_count].find_where(coefficient => coefficient != 0)
}

fn reduced(take row: List<i128>, basis: [List<i128>]) -> List<i128> {
  for known in basis {
    pivot = pivot_of(known) else panic("a row of the basis has a pivot")

    // Rows of consecutive ones never need a fraction.
    expect known[pivot].abs() == 1
    factor = row[pivot] * known[pivot]
    for column in 0..=entry_count { row[column] -= factor * known[column] }
  }

  row
}

fn basis_of(equations: [Equation]) -> List<List<i128>> {
  var basis = List<List<i128>>()
  for equation in equations {
    row = reduced(row_of(equation), basis)
    if pivot_of(row) is not none { basis.push(row) }
  }

  basis
}

// The total of start..end, if it's the same in every solution.
pub fn solve(equations: [Equation], start: Int, end: Int) -> i128? {
  row = reduced(row_of(Equation { start, end, total: 0 }), basis_of(equations))
  if pivot_of(row) is none { -row[entry_count] } else { none }
}
