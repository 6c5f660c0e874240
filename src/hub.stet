// The state that all connections share. Each call of the port runs without interruption.
import ./migration { Generation, Migration, WriteOutcome }

pub shared port Hub = State { write }

pub type State { migration: Migration }

pub fn new(take migration: Migration) -> State { State { migration } }

pub fn State.write(edit self, page: Int, generation: Generation) -> WriteOutcome {
  @migration.write(page, generation)
}
