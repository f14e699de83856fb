test "every digit is about as likely in every place of a voucher, and no voucher comes twice" {
  vouchers = List.filled_by(1_000, _ => random_voucher())
  expect Set.of(vouchers).size == vouchers.size

  // 100 of each are expected, give or take 10.
  for place in 0..20 {
    for digit in "0123456789".bytes {
      expect 50 <= vouchers.count(voucher => voucher[place] == digit) <= 150
    }
  }
}
