// The sensitive table.
import error
import server/store
import ./columns { Definition }

pub type Dataset {
  // It's Frozen because every change to the store would otherwise copy it.
  pub readonly definition: Frozen<Definition>? = none,
}

pub Dataset is store.Tables

pub fn Dataset.new() -> Dataset { Dataset {} }

// Returns the definition, or fails if there's none yet.
pub fn Dataset.defined(self) -> Frozen<Definition> {
  @definition else fail error.conflict("the owner hasn't defined the table yet", code: "no_table")
}

pub fn Dataset.define(edit self, take definition: Definition) {
  @definition = Frozen.of(definition)
}
