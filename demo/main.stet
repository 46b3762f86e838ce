// A program that uses the package. It totals and averages a column of amounts from clients that it
// doesn't trust, as a database might. Each amount has to be a whole number of cents.
import sparsedecimal { SparseDecimal }

const budget = 4

type Column { total: SparseDecimal = SparseDecimal.zero(), count: Size = 0 }

fn Column.insert(edit self, text: Str) -> Text {
  amount = SparseDecimal.parse(text, budget)
  if not amount.is_multiple_of(SparseDecimal.parse("0.01", budget)) { return "not whole cents" }
  @total.add(amount, budget)
  @count += 1
  "the total is {@total}, or about {@total.rounded_text(3, budget)}"
}

// Rounds to the cent. An empty column is refused, as a division by zero.
fn Column.average(self) -> SparseDecimal {
  @total.divided_by(SparseDecimal.from_int(@count, budget), :places(2), budget)
}

fn main() {
  amounts = [
    "19.99", "1e1000000000", "1e-1000000000", "-7e500000000", "3e900", "-1e1000000000",
    "70e499999999", "80.01",
  ]

  var column = Column {}
  for text in amounts {
    outcome = column.insert(text) catch refusal { "refused, as {refusal}" }
    Console.print("{text}: {outcome}")
  }

  // Money is shown with two places, even if they're zeros.
  total = column.total.fixed_text(2, budget) catch refusal { "refused, as {refusal}" }
  Console.print("the final total is {total}")

  average = column.average().fixed_text(2, budget) catch refusal { "refused, as {refusal}" }
  Console.print("the average of {column.count} amounts is {average}")
}
