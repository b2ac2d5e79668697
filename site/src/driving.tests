// What the page tests share.
import json
import test_tabs { BrowserTab, open_blank_tab }
import ./rules/job { Placement }

pub const storage_key = "stacking-the-kiln"

// Opens the page as it would be if this job had been left with this plan.
pub fn open_job(name: Str, plan: List<Placement> = []) -> BrowserTab {
  tab = open_blank_tab()
  tab.store(
    :local,
    storage_key,
    "\{\"job\":\"{name}\",\"plans\":\{\"{name}\":{json.encode(plan)}}}",
  )
  tab.visit("/")
  tab
}
