// A policy, and the rule that splits its premium across its days.
must not panic

// A date, as the number of days since 1970-01-01. It covers the years 0 to 9999, and the day before
// them, on which a report that starts on the very first date has its opening balance.
pub type Day = Int where -719_529 <= it <= 2_932_896

pub type Cents = Int where it >= 0

// A policy earns on its effective date, and on each later day before its expiry date.
pub data Policy { premium: Cents, effective: Day, expiry: Day } where effective < expiry

// The number of days on which the policy earns.
pub fn Policy.term(self) -> Int { @expiry - @effective }

// A premium divided among a term's days: each earns `base`, and the first `spare` one cent more.
pub data Split { base: Cents, spare: Cents }

// Largest-remainder rounding rounds each share down, and gives the cents that are left to the
// shares that lost most. Every day has the same share, so they all tie and the earliest days win.
pub fn Policy.split(self) -> Split {
  claim result.base * @term() + result.spare == @premium and result.spare < @term()

  Split { base: @premium / @term(), spare: @premium % @term() }
}

pub fn Policy.amount_on(self, day: Int) -> Int {
  claim result >= 0
  claim if day < @effective or day >= @expiry { result == 0 }

  // The amount is less than a cent from premium / term. Both sides are multiplied by the term.
  claim if @effective <= day < @expiry { -@term() < result * @term() - @premium < @term() }

  // The spare cents go to the earliest days.
  claim if @effective <= day < @expiry {
    result == @premium / @term() + Int(day - @effective < @premium % @term())
  }

  if day < @effective or day >= @expiry { return 0 }
  split = @split()
  split.base + Int(day - @effective < split.spare)
}

// No day of a term earns more than an earlier one, or over a cent less.
pub proof fn earlier_days_earn_no_less(policy: Policy, day: Day, later: Day) {
  require policy.effective <= day <= later < policy.expiry
  claim 0 <= policy.amount_on(day) - policy.amount_on(later) <= 1
}
