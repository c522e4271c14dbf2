// A policy, and the rule that splits its premium across its days.
must not panic

// A date, as the number of days since 1970-01-01. It covers the years 0 to 9999, and the day before
// them, on which a report that starts on the very first date has its opening balance.
pub type Day = Int where -719_529 <= it <= 2_932_896

pub type Cents = Int where it >= 0

// A policy earns on its effective date, and on each later day before its expiry date.
// A cancellation takes days off the end of that term, so one on the expiry date changes nothing.
pub data Policy { premium: Cents, effective: Day, expiry: Day, days_cancelled: Size = 0 }
  where effective < expiry and days_cancelled <= expiry - effective

// The number of days that the premium is split across.
pub fn Policy.term(self) -> Int { @expiry - @effective }

// The number of those on which the policy earns.
pub fn Policy.days_in_force(self) -> Int { @term() - @days_cancelled }

// The first day that doesn't earn, which is the cancellation date if there is one.
pub fn Policy.end(self) -> Day { @expiry - @days_cancelled }

// A premium divided among a term's days: each earns `base`, and the first `spare` one cent more.
pub data Split { base: Cents, spare: Cents }

// Largest-remainder rounding rounds each share down, and gives the cents that are left to the
// shares that lost most. Every day has the same share, so they all tie and the earliest days win.
pub fn Policy.split(self) -> Split {
  claim result.base * @term() + result.spare == @premium and result.spare < @term()

  Split { base: @premium / @term(), spare: @premium % @term() }
}

pub fn Policy.amount_on(self, day: Int) -> Int {
  claim result >= 0
  claim if day < @effective or day >= @end() { result == 0 }

  // The amount is less than a cent from premium / term. Both sides are multiplied by the term.
  claim if @effective <= day < @end() { -@term() < result * @term() - @premium < @term() }

  // The spare cents go to the earliest days, whether or not later ones are cancelled.
  claim if @effective <= day < @end() {
    result == @premium / @term() + Int(day - @effective < @premium % @term())
  }

  if day < @effective or day >= @end() { return 0 }
  split = @split()
  split.base + Int(day - @effective < split.spare)
}

// What the cancelled days would have earned. It's returned on the first of them.
pub fn Policy.return_premium(self) -> Cents {
  claim result <= @premium

  if @days_cancelled == 0 { return 0 }
  split = @split()
  split.base * @days_cancelled + max(split.spare - @days_in_force(), 0)
}

// No day in force earns more than an earlier one, or over a cent less.
pub proof fn earlier_days_earn_no_less(policy: Policy, day: Day, later: Day) {
  require policy.effective <= day <= later < policy.end()
  claim 0 <= policy.amount_on(day) - policy.amount_on(later) <= 1
}
