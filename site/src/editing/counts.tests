test "a count is a whole number, in any keypad's digits" {
  expect ["1,000", " 50 ", "+51", "５２", "٥٦", "0"].filter_map(typed => from_text(typed))
    == [1000, 50, 51, 52, 56, 0]
  expect from_text(each("", " ", ",", "abc", "50.0", "1,0", "5 3", "9".repeat(30)[..])) is none
}
