import ./park_file { four_lines, parse }
import ./statements { Mistake }

test "amounts go from 0 to 100,000,000" {
  expect parse(four_lines + "price 0.01, visit 0\nbudget 0").prices
    == Prices { sign: 0.01, visit: 0, budget: 0 }
  expect parse(four_lines + "price 100000000, visit 100000000\nbudget 100000000.00").prices
    == Prices { sign: 100_000_000, visit: 100_000_000, budget: 100_000_000 }
}

test "nearest is optional, and goes from 1 to 1,000,000" {
  expect parse(four_lines).nearest is none
  expect parse(four_lines + "nearest 1").nearest == 1
  expect parse(four_lines + "nearest 1000000").nearest == 1_000_000
}

test "no number with a decimal comma is ever read as something else" (whole: u8, fraction: u8) {
  line = each(
    "step N",
    "tolerance N",
    "tolerance N%",
    "tolerance N, 5%",
    "tolerance N,5%",
    "tolerance 1, N%",
    "tolerance 0.5,N%",
    "segment A, C, N",
    "sign A, C, N",
    "sign A, C, N, via B",
    "price N",
    "price 40, visit N",
    "budget N\nprice 40",
    "nearest N",
  )

  text = line.replace("N", "{whole},{fraction}") + "\n" + four_lines
  expect parse(text) fails Mistake { line: some(1), .. }
}
