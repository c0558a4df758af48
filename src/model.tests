// Helpers for the tests of other modules.
import ./rover { Activity, Time }
import ./timeline { Plan, Version }

// Both versions of a plan, in memory.
pub data ListedPlan { published: List<Activity>, amended: List<Activity> }

pub ListedPlan is Plan {
  fn between(self, version: Version, start: Time, end: Time) -> List<Activity> {
    plan = if version is :published { @published } else { @amended }
    plan.filter(activity => start < activity.time <= end)
  }
}
