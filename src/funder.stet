// The categories of direct cost, and which of them a funder pays overhead on.
import ./units { Rate }

pub type Category =
  | salary
  | benefits
  | travel
  | equipment
  | supplies
  | contracts
  | participants
  | other

// Salary and benefits are worked out from effort, so they can't be entered as expenses.
pub fn Category.is_expense(self) -> Bool { self is not :salary | :benefits }

pub data Funder { overhead: Rate, excluded: List<Category> }
