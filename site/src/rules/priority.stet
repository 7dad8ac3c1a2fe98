pub table Priority | label: Str  | advice: Str {
  watch            | "Watch"     | "Look again at the next inspection."
  routine          | "Routine"   | "Repair in this season's maintenance."
  urgent           | "Urgent"    | "Repair before the next high water."
  emergency        | "Emergency" | "Call the district engineer today."
}

// What's repaired, in the order that its feet are always given.
pub const repair_priorities: List<Priority> = [:emergency, :urgent, :routine]

pub fn Priority.rank(self) -> Int { Int(self) }

// Every claim about "worse" rests on this order.
claim Priority.watch.rank()
  < Priority.routine.rank()
  < Priority.urgent.rank()
  < Priority.emergency.rank()

pub fn worse(one: Priority, other: Priority) -> Priority {
  claim result.rank() == max(one.rank(), other.rank())

  if one.rank() >= other.rank() { one } else { other }
}

pub table one_step_up(priority: Priority) -> Priority {
  :watch   => :routine
  :routine => :urgent
  else     => :emergency
}
