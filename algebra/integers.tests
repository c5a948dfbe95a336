test "a wrong guess at a root is corrected" (number: u16, guess: u8) {
  root = correct_root(Nat.from_u64(number), Nat.from_u64(guess))
  expect root == Nat.from_u64(u64(Int(number).isqrt()))
}
