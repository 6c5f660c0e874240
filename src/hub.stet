// The state that all connections share. Each call of the port runs without interruption.
import ./migration { Acknowledgment, Batch, BatchId, Generation, Migration, WriteOutcome }

pub shared port Hub = State { write, take_batch, acknowledge }

pub type State { migration: Migration }

pub fn new(take migration: Migration) -> State { State { migration } }

pub fn State.write(edit self, page: Int, generation: Generation) -> WriteOutcome {
  @migration.write(page, generation)
}

pub fn State.take_batch(edit self, sender: Str) -> Batch? { @migration.take_batch(sender) }

pub fn State.acknowledge(edit self, id: BatchId) -> Acknowledgment? { @migration.acknowledge(id) }
