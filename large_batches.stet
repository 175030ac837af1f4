// The rule for large batches, which gives the memory that a reported child's try is counted with.
//
// The waiting children are a large batch whenever there are more of them than the favoring's
// memory, however many calls handed them out. A batch's wins tend to come first, and in a large one
// the misses that follow would fade them. So if a child has been in a large batch, the memory for
// its try is stretched by the tries that its variation had during its wait, and they all count
// alike.

must only panic explicitly

import ./payoff { Memory, Payoff }

// A large batch includes every child that's waiting. So a waiting child has been in one just if
// it's no newer than the newest child that has, and that one's number is all that has to be kept.
internal type LargeBatches { newest_child: Int? = none }

// How things stood when a child began to wait. It's kept with the child until it's reported.
internal data WaitStart { variation_tries: Int }

internal fn LargeBatches.new() -> LargeBatches { LargeBatches {} }

// Takes note that a child has just been handed out, and that this many are now waiting.
internal fn LargeBatches.note_hand_out(edit self, number: Int, waiting: Int, memory: Memory) {
  if waiting > memory { @newest_child = number }
}

// Returns the memory for a child's try, given its variation's payoff before that try is counted.
internal fn LargeBatches.memory_for(
  self,
  number: Int,
  start: WaitStart,
  payoff: Payoff,
  memory: Memory,
) -> Memory {
  claim result == @due_memory(number, start, payoff, memory)

  has_been_in_one = @newest_child is some(newest) and number <= newest
  if not has_been_in_one { return memory }
  if not 0 <= start.variation_tries <= payoff.tries { panic("a variation's tries only go up") }
  memory.checked_add(payoff.tries - start.variation_tries) else panic("both are counts of children")
}

// The claims are written in these terms.

internal spec fn LargeBatches.is_empty(self) -> Bool { @newest_child is none }

// Whether all of the children so far are now in a large batch if more of them are waiting than the
// memory, and otherwise no more have been in one than before.
internal spec fn LargeBatches.follows_hand_out(
  self,
  earlier: LargeBatches,
  handed_out: Int,
  waiting: Int,
  memory: Int,
) -> Bool {
  if waiting > memory {
    @newest_child is some(newest) and newest == handed_out - 1
  } else {
    identical(self, earlier)
  }
}

// A try is counted as in a run, unless its child has been in a large batch.
internal spec fn LargeBatches.due_memory(
  self,
  number: Int,
  start: WaitStart,
  payoff: Payoff,
  memory: Int,
) -> Int {
  if @newest_child is some(newest) and number <= newest {
    memory + payoff.tries - start.variation_tries
  } else {
    memory
  }
}
