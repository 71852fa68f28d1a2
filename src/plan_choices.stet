// Follows a customer's upgrades and downgrades through the older module, which leaves a downgrade
// pending after the upgrade that should cancel it.
import ./billing { Operation }

// What the new rules do with the row whose downgrade the older module has pending.
pub type PendingDowngrade =
  | kept(Operation)
  | dropped(Operation)  // An upgrade came after it.

type Choice = signup | downgrade(Operation) | upgrade(Operation, last_downgrade: Operation?)

pub type PlanChoices {
  pub readonly plan_name: Text,  // The older module has them on this plan.
  latest: Choice = :signup,

  // That plan was set by a downgrade that this upgrade should have canceled.
  pub readonly lost_upgrade: Operation? = none,
}

pub fn PlanChoices.new(plan_name: Str) -> PlanChoices { PlanChoices { plan_name } }

pub fn PlanChoices.apply(edit self, operation: Operation) {
  match operation.change {
    :upgrade(plan) => {
      @plan_name = plan.name
      @latest = :upgrade(operation, @last_downgrade())
      @lost_upgrade = none
    }
    :downgrade(_) => @latest = :downgrade(operation)
    :add_users(_) | :pause(_) | :resume => {}
  }
}

// A renewal changes the plan only by carrying out the last downgrade, which undoes any upgrade
// that came after it.
pub fn PlanChoices.renew(edit self, invoiced_plan: Str) {
  if invoiced_plan == @plan_name { return }
  @plan_name = invoiced_plan
  @lost_upgrade = if @latest is :upgrade(upgrade, _) { upgrade } else { none }
}

// What a handover does with the last downgrade, if the older module still has it pending.
pub fn PlanChoices.pending_downgrade(self) -> PendingDowngrade? {
  row = try @last_downgrade()
  if @latest is :upgrade(_, _) { :dropped(row) } else { :kept(row) }
}

fn PlanChoices.last_downgrade(self) -> Operation? {
  match @latest {
    :signup => none
    :downgrade(row) => row
    :upgrade(_, row) => row
  }
}

// These choices are the ones that the operations made.
pub spec fn PlanChoices.sums_up(self, operations: [Operation]) -> Bool {
  match @latest {
    :signup => last_downgrade(operations) is none and not upgrade_came_last(operations)
    :downgrade(row) => last_downgrade(operations) == row and not upgrade_came_last(operations)
    :upgrade(row, downgrade) => last_downgrade(operations) == downgrade
      and last_upgrade(operations) == row
      and upgrade_came_last(operations)
  }
}

pub spec fn last_downgrade(operations: [Operation]) -> Operation? {
  operations.filter(operation => operation.change is :downgrade(_)).last()
}

spec fn last_upgrade(operations: [Operation]) -> Operation? {
  operations.filter(operation => operation.change is :upgrade(_)).last()
}

pub spec fn upgrade_came_last(operations: [Operation]) -> Bool {
  plan_changes = operations.filter(operation => operation.change is :upgrade(_) | :downgrade(_))
  plan_changes.last() is some(operation) and operation.change is :upgrade(_)
}

// A customer whose last choice of plan was an upgrade has that plan, or else it's named as lost.
// No row but their last upgrade ever is.
pub spec fn loses_no_upgrade_silently(
  operations: [Operation],
  plan_name: Str,
  lost: Operation?,
) -> Bool {
  if lost is none and upgrade_came_last(operations) {
    last_upgrade(operations)?.change is some(:upgrade(plan)) and plan.name == plan_name
  } else {
    lost is none or lost == last_upgrade(operations)
  }
}
