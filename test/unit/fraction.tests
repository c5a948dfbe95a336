import big { Integer }
import mobius { Fraction }

type Denominator = i16 where it != 0

expect "{Fraction(6, -8)}" == "-3/4"
expect "{Fraction(0, -8)}" == "0"
expect "{Fraction(Int.min_value(), -1)}" == "9223372036854775808"
expect Fraction.of(Integer.from_int(1), Integer.from_int(0)) is none

test "a string is a fraction where one is expected" {
  half: Fraction = "2/4"
  expect half == Fraction(1, 2) and half.add("-0.75") == Fraction(-1, 4)
}

test "arithmetic agrees with that of Ints" (a: i16, b: Denominator, c: i16, d: Denominator) {
  (x, y) = (Fraction(a, b), Fraction(c, d))
  expect x.add(y) == Fraction(Int(a) * d + Int(c) * b, Int(b) * d)
  expect x.sub(y) == Fraction(Int(a) * d - Int(c) * b, Int(b) * d)
  expect x.mul(y) == Fraction(Int(a) * c, Int(b) * d)
  expect x.div(y) == if c == 0 { none } else { some(Fraction(Int(a) * d, Int(b) * c)) }
  expect x.compare(y) == (Int(a) * d - Int(c) * b).sign() * (Int(b) * d).sign()
  expect (x == y) == (Int(a) * d == Int(c) * b)
}

test "a fraction keeps its value, in lowest terms" (a: i16, b: Denominator) {
  numerator = Fraction(a, b).numerator.to_int() else panic("it's no larger than a")
  denominator = Fraction(a, b).denominator.to_int() else panic("it's no larger than b")
  expect numerator * b == denominator * a
  expect denominator > 0 and numerator.gcd(denominator) == 1
}

test "what's printed reads back" (a: Int, b: Denominator) {
  expect Fraction.parse("{Fraction(a, b)}") == Fraction(a, b)
}

test "a decimal is read exactly" (thousandths: i32) {
  size = Int(thousandths).abs()
  text = "{if thousandths < 0 { "-" } else { "" }}{size / 1000}.{(size % 1000).zero_pad(3)}"
  expect Fraction.parse(text) == Fraction(thousandths, 1000)
}

expect Fraction.parse("-0.125") == Fraction(-1, 8)
expect Fraction.parse("-.5") == Fraction(-1, 2)
expect Fraction.parse("+3.") == Fraction(3)
expect Fraction.parse("{"3".repeat(6000)}/{"9".repeat(6000)}") == Fraction(1, 3)

test "other text is refused" {
  text =
    each("", "-", ".", "1/0", "1/", "/2", "1/2/3", "1/-2", "0.5/2", ".-5", "1.2.3", " 1", "1e3")
  expect Fraction.parse(text) is none
}

test "a finite float converts exactly" (number: F64) {
  expect Fraction.from_float(number)?.to_float()
    == if number.is_finite() { some(number) } else { none }
}

expect Fraction.from_float(-0.375) == Fraction(-3, 8)
expect Fraction.from_float(0.1) == Fraction(3602879701896397, 1 << 55)
expect Fraction.from_float(F64.from_bits(1))?.denominator == Integer.from_int(2).pow(1074)
expect Fraction.from_float(F64.infinity()) is none
expect Fraction.parse("9".repeat(400))?.to_float() is none
