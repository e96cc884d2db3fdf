// The stored data, and the rules that every change has to follow.
part access, setup

import error
import server/http
import server/saved_state { Tx }
import server/store
import ./paging { Paging }
import ./quotas
import ./thread { Rank }

pub type Title = Text
  where not it.is_blank() and it.char_count() <= 200, "must be 1 to 200 characters"

pub data Production { title: Title, founder: Text }

data ProductionIndexes { founder: store.Index<Text> }

ProductionIndexes is store.Indexes<Text, Production> {
  fn add_keys(edit self, _id: Text, production: Production) { @founder.add(production.founder) }
}

// Someone who is taken off the crew keeps their row, as `former`, so that the record can name them.
pub type Role = supervisor | reviewer | artist | former

pub data Person { name: Text, role: Role, rank: Rank }

data CrewIndexes { account: store.Index<Text> }

CrewIndexes is store.Indexes<(Text, Text), Person> {
  fn add_keys(edit self, key: (Text, Text), person: Person) {
    if person.role != :former { @account.add(key.1) }
  }
}

// Every key begins with a production's id.
pub type State {
  productions: store.Table<Text, Production, store.InMemory, ProductionIndexes> = store.Table(),
  // By account id.
  crew: store.Table<(Text, Text), Person, store.InMemory, CrewIndexes> = store.Table(),
}

pub State is store.Tables

pub const database = saved_state.Database<State>.new()

pub State is saved_state.Stored {
  keeps_members = true

  fn rules(before: State, after: State, edit tx: Tx) {
    // A new table won't compile until it's listed here.
    State { productions, crew } = after

    tx.guard_rule(
      "a production is never changed or removed",
      productions.all_old_rows(before.productions, _ => false),
    )

    supervisors_set_up = crew.all_changes(before.crew, ((production, _), _, _) => {
      before.role_of(production, tx.user_id) == :supervisor
        or not before.productions.has(production)
    })

    tx.guard_rule("only a supervisor sets up a production", supervisors_set_up)
  }
}

fn State.role_of(self, production: Str, id: Str) -> Role? { @crew.get((production, id))?.role }
