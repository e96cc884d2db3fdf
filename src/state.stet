// The stored data, and the rules that every change has to follow.
import server/saved_state { Tx }
import server/store
import ./quotas

pub type Title = Text
  where not it.is_blank() and it.char_count() <= 200, "must be 1 to 200 characters"

pub data Production { title: Title, founder: Text }

data ProductionIndexes { founder: store.Index<Text> }

ProductionIndexes is store.Indexes<Text, Production> {
  fn add_keys(edit self, _id: Text, production: Production) { @founder.add(production.founder) }
}

pub type State {
  productions: store.Table<Text, Production, store.InMemory, ProductionIndexes> = store.Table(),
}

pub State is store.Tables

pub const database = saved_state.Database<State>.new()

pub State is saved_state.Stored {
  keeps_members = true

  fn rules(before: State, after: State, edit tx: Tx) {
    // A new table won't compile until it's listed here.
    State { productions } = after

    tx.guard_rule(
      "a production is never changed or removed",
      productions.all_old_rows(before.productions, _ => false),
    )
  }
}

// Returns the new production's id.
pub fn State.add_production(edit self, edit tx: Tx, title: Title) -> Text {
  quotas.check(:productions, @productions.count_by(it => it.founder, tx.user_id))
  id = tx.new_id()
  @productions.insert(id, Production { title, founder: tx.user_id })
  id
}
