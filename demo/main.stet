// A program that uses the package. It totals a column of amounts from clients that it doesn't
// trust, as a database might. Each amount has to be a whole number of cents.
import sparsedecimal { SparseDecimal }

const budget = 4

fn insert(edit total: SparseDecimal, text: Str) -> Text {
  amount = SparseDecimal.parse(text, budget)
  if not amount.is_multiple_of(SparseDecimal.parse("0.01", budget)) { return "not whole cents" }
  total.add(amount, budget)
  "the total is {total}, or about {total.rounded_text(3, budget)}"
}

fn main() {
  amounts = [
    "19.99", "1e1000000000", "1e-1000000000", "-7e500000000", "3e900", "-1e1000000000",
    "70e499999999",
  ]

  var total = SparseDecimal.zero()
  for text in amounts {
    outcome = insert(edit total, text) catch refusal { "refused, as {refusal}" }
    Console.print("{text}: {outcome}")
  }
}
