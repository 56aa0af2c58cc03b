test "amounts are read as spreadsheets write them" {
  expect parse_amount(each("1234.5", "1,234.50", "$1,234.50", "+1,234.50", "1234.500")) == 1234.50
  expect parse_amount(each("-20", "-$20", "(20.00)", "($20)")) == -20
}

test "a doubtful amount is refused" {
  expect parse_amount(each("", "-", "12,50", "1.234,50", "1234,567", "1e3", "--1", "(1", "1.005"))
    is none
}

test "commas have to separate thousands" {
  expect parse_amount("1,234,567") == 1_234_567
  expect parse_amount(each("1,2345", "1,234,56", "1,", ",123")) is none
}

test "an amount that's too large to add up is refused" {
  expect parse_amount("1,000,000,000,000,000") == max_total
  expect parse_amount(each("1000000000000000.01", "-99999999999999999999")) is none
}

test "an amount that's shown reads back" (amount: Amount) {
  expect parse_amount(show(amount)) == amount
}

expect show_change(1200) == "+1,200.00"
expect show_change(-0.05) == "-0.05"
expect show_change(0) == "0.00"
expect show_percent(7.5) == "7.5%"
expect show_percent(100) == "100%"
