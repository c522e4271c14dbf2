// Makes up books of policies, the same for the same seed.
import random { Rng }
import time { Date }
import ./policy { Policy }

const first_effective = Date { year: 2025, month: 1, day: 1 }
const last_effective = Date { year: 2026, month: 12, day: 31 }
const portfolios: List<Text> = ["auto", "home", "liability", "marine", "property"]
const bytes_per_write = 1 << 16

// Most policies run for a year or half of one, and a few are short or run for three years.
fn random_term(edit rng: Rng) -> Int {
  match rng.below(100) {
    0..=64 => 365
    65..=89 => rng.between(181, 184)
    90..=96 => rng.between(1, 90)
    else => 1096
  }
}

fn random_policy(edit rng: Rng) -> Policy {
  effective = rng.between(first_effective.day_number(), last_effective.day_number())
  Policy {
    premium: rng.between(50_00, 5000_00),
    effective,
    expiry: effective + random_term(edit rng),
  }
}

// Writes a book of `size` policies as CSV.
pub fn write_book<E>(size: Size, seed: Int, write: fn([u8]) fails E) {
  var rng = random.new(seed), text = "policy,portfolio,premium_cents,effective,expiry\n"
  for number in 1..=size {
    policy = random_policy(edit rng)
    text.add("P{number},{portfolios[rng.below(portfolios.size)]},{policy.premium},")
    text.add("{Date.from_day_number(policy.effective)},{Date.from_day_number(policy.expiry)}\n")
    if text.size >= bytes_per_write {
      write(text)
      text.clear()
    }
  }

  write(text)
}

pub fn book_bytes(size: Size, seed: Int) -> List<u8> {
  var bytes = List<u8>()
  write_book(size, seed, piece => bytes.extend(piece))
  bytes
}
