// Why a queue reaches each fragment once, and runs out in the end.

part of queue

pub spec fn Queue.pending(self) -> List<Candidate> { @stack }
