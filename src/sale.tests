import random

test "every digit is about as likely in every place of a voucher, and no voucher comes twice" {
  vouchers = List.filled_by(1_000, _ => random_voucher())
  expect Set.of(vouchers).size == vouchers.size

  // 100 of each are expected, give or take 10.
  for place in 0..20 {
    for digit in "0123456789".bytes {
      expect 50 <= vouchers.count(voucher => voucher[place] == digit) <= 150
    }
  }
}

// What a copy of a running server draws, as after a machine's snapshot is resumed twice. `below`
// gives numbers that were drawn before the copy was made, and `bytes` asks the system again.
type CopiedProcess { inherited: random.Rng, system: random.Rng }

CopiedProcess is Random {
  fn below(edit self, n: Int) -> Int { @inherited.below(n) }

  fn bytes(edit self, n: Int) -> List<u8> { List.filled_by(n, _ => u8(@system.below(256))) }
}

fn voucher_from_copy(number: u64) -> Voucher {
  with Random = CopiedProcess { inherited: random.new(0), system: random.new(number) } {
    random_voucher()
  }
}

test "two copies of a running server don't issue the same voucher" {
  expect voucher_from_copy(1) != voucher_from_copy(2)
}
