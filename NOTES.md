# Notes

## Open questions
- **What becomes of a makeup's minutes beyond the shortfall?** The spec caps the credit, and also
  has every session count toward one week. Here the session stays with the week that it names, and
  the rest shows there as `uncredited`. It never moves to another week.
- **What if a week's shortfall shrinks after its makeup,** by a late entry, a closure or a lower
  mandate? Here the credit shrinks with it, even to nothing, and comes back if that is undone.
- **What does a week require if a plan starts or ends in the middle of it?** The spec's formula
  has no such case, so a mandate covers whole weeks.
- **Do staff have caseloads or schools of their own?** Here they all work for the whole district.
- **Is "address" an email address?** It's taken to be one.

## Rules that must always hold
1. A week requires the weekly mandate times its open school days, divided by five and rounded up.
2. A makeup session credits exactly one week, and never more minutes than that week's shortfall.
3. Every session counts toward exactly one week's delivered or credited minutes.
4. No missing minute is hidden: a week that got less than it required is in the state report, even
   if nobody logged anything in it.
5. A parent sees nothing until they have confirmed their address, and never another child's rows.
