// The changes that tests draw at random. Each test chooses its own ranges.
import time { Date }
import ./billing { Amount, Change, Downgrade, Plan }
import ./samples { later }

pub type UpTo<most> = Int where 0 <= it <= most

// A plan is drawn as its tier. A downgrade's notice and a pause's length are in days.
pub type Step<top_tier, max_days> =
  | upgrade(UpTo<top_tier>)
  | downgrade(UpTo<top_tier>, UpTo<max_days>)
  | add_user
  | pause(UpTo<max_days>?)
  | resume

pub fn Step.change(self, date: Date, plan_at: fn(Int) -> Plan) -> Change {
  match self {
    :upgrade(tier) => :upgrade(plan_at(tier))
    :downgrade(tier, days) =>
      :downgrade(Downgrade { plan: plan_at(tier), not_before: later(date, days) })
    :add_user => :add_users(1)
    :pause(days) => :pause(days.map(count => later(date, count)))
    :resume => :resume
  }
}

pub type CentsPerTier = Int where 1 <= it <= 100_000

pub fn tiered_plan(tier: Int, cents_per_tier: Int) -> Plan {
  Plan { name: "{tier}", price: Amount.units(tier * cents_per_tier) }
}
