// Combines conditions that have each been solved alone, or finds the ones that conflict.

import ./classes { Class, intersect }

// The caller's condition at this position needs x to be in this class.
pub data Requirement { position: Int, class: Class }

// The positions of conditions that can't all hold, in ascending order.
pub data Conflict { positions: List<Int> }

pub fn combine(requirements: [Requirement]) -> Class fails Conflict {
  intersect(requirements.map(each => each.class)) catch disjoint {
    // Classes that meet in pairs all meet, so a single earlier one has to be at fault.
    later = requirements[disjoint.position]
    earlier = requirements.first_where(each => not each.class.meets(later.class))
      else panic("classes with nothing in common include a pair with nothing in common")
    fail Conflict { positions: [earlier.position, later.position] }
  }
}
