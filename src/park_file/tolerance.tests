import ./park_file { four_lines, mistake_in, parse }

test "a comma that could be a decimal point gets a way to write each meaning" {
  (line, meanings) = each(
    ("10,25 %", ["10.25 %", "10, 25 %"]),
    ("2,5.5%", ["2, 5.5%"]),
    ("0,5", ["0.5"]),
    ("0,3, 5%", ["0.3, 5%"]),
    ("0,3,5%", ["0, 3.5%", "0.3, 5%"]),
  )

  mistake = mistake_in([four_lines + "tolerance {line}"]) else panic("the comma was accepted")
  expect mistake.message.count("tolerance") == meanings.size
  expect meanings.all(meaning => mistake.message.contains("\"tolerance {meaning}\""))
}

test "a comma that can't be a decimal point comes between a length and a percentage" {
  line = each("2, 5%", "2 ,5%", "2.0,5%")
  expect parse(four_lines + "tolerance {line}").tolerance == Tolerance { fixed: 2, percent: 5 }
}
