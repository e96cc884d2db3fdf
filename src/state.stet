// The stored data, and the rules that every change has to follow.
part access, setup

import error
import server/http
import server/saved_state { Tx }
import server/store
import ./paging { Paging }
import ./quotas
import ./thread { Rank, Version }

pub type Title = Text
  where not it.is_blank() and it.char_count() <= 200, "must be 1 to 200 characters"

// Names have a narrow alphabet so that each has one spelling. Otherwise "Smoke" and "smoke" would
// be two elements, whose notes would never meet.
pub type Name = Text
  where 1 <= it.size <= 64 and it.bytes.all(byte => byte is 'a'..='z' | '0'..='9' | '-' | '_'),
    "must be 1 to 64 lower-case letters, digits, hyphens or underscores"

pub data Production { title: Title, founder: Text }

data ProductionIndexes { founder: store.Index<Text> }

ProductionIndexes is store.Indexes<Text, Production> {
  fn add_keys(edit self, _id: Text, production: Production) { @founder.add(production.founder) }
}

// Someone who is taken off the crew keeps their row, as `former`, so that the record can name them.
pub type Role = supervisor | reviewer | artist | former

pub data Person { name: Text, role: Role, rank: Rank }

data CrewIndexes { account: store.Index<Text> }

CrewIndexes is store.Indexes<(Text, Text), Person> {
  fn add_keys(edit self, key: (Text, Text), person: Person) {
    if person.role != :former { @account.add(key.1) }
  }
}

// The production's words for a quality's two directions, such as "lighter" and "darker".
pub data Quality { more: Name, less: Name }

pub data Shot {
  sequence: Name,
  version: Version,                  // the latest
  artists: Map<Text, Text> = Map(),  // the shot's elements, each with its artist's account id
}

pub data ShotIndexes { sequence: store.Index<(Text, Text)> }

pub ShotIndexes is store.Indexes<(Text, Text), Shot> {
  fn add_keys(edit self, key: (Text, Text), shot: Shot) { @sequence.add((key.0, shot.sequence)) }
}

// Every key begins with a production's id.
pub type State {
  productions: store.Table<Text, Production, store.InMemory, ProductionIndexes> = store.Table(),
  // By account id.
  crew: store.Table<(Text, Text), Person, store.InMemory, CrewIndexes> = store.Table(),
  // These two are by name.
  qualities: store.Table<(Text, Text), Quality> = store.Table(),
  shots: store.Table<(Text, Text), Shot, store.InMemory, ShotIndexes> = store.Table(),
}

pub State is store.Tables

pub const database = saved_state.Database<State>.new()

pub State is saved_state.Stored {
  keeps_members = true

  fn rules(before: State, after: State, edit tx: Tx) {
    // A new table won't compile until it's listed here.
    State { productions, crew, qualities, shots } = after

    tx.guard_rule(
      "a production is never changed or removed",
      productions.all_old_rows(before.productions, _ => false),
    )

    supervisors_set_up = crew.all_changes(before.crew, ((production, _), _, _) => {
      before.is_supervisor(production, tx.user_id) or not before.productions.has(production)
    })
      and qualities.all_changes(before.qualities, ((production, _), _, _) => {
        before.is_supervisor(production, tx.user_id)
      })
      and shots.all_changes(before.shots, ((production, _), _, _) => {
        before.is_supervisor(production, tx.user_id)
      })

    tx.guard_rule("only a supervisor sets up a production", supervisors_set_up)
  }
}

fn State.is_supervisor(self, production: Str, id: Str) -> Bool {
  @crew.get((production, id))?.role == :supervisor
}
