// How soon the sailor needs an answer. A lower rank goes first.
pub table Urgency | rank: Int | title: Str | meaning: Str {
  critical        | 0         | "Critical" | "Safety of the sailor or the boat"
  urgent          | 1         | "Urgent"   | "Needed for today's decisions"
  routine         | 2         | "Routine"  | "Needed within a few days"
  low             | 3         | "Low"      | "Whenever there's room"
}

// The packing and its claims both go by rank, so only this would notice two ranks that were
// swapped.
claim Urgency.critical.rank < Urgency.urgent.rank < Urgency.routine.rank < Urgency.low.rank
