// A lemma for code that turns an index into a row and a column.

pub proof fn divides(quotient: Int, divisor: Int, remainder: Int) {
  require quotient >= 0, 0 <= remainder < divisor
  claim (quotient * divisor + remainder) / divisor == quotient
  claim (quotient * divisor + remainder) % divisor == remainder
}
