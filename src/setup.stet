// Setting up a production: its crew and their order of authority.
part of state

// Returns the new production's id. Its founder is its first supervisor.
pub fn State.add_production(edit self, edit tx: Tx, title: Title) -> Text {
  quotas.check(:productions, @productions.count_by(it => it.founder, tx.user_id))
  name = tx.members.get(tx.user_id)?.name else panic("an account is never removed")
  id = tx.new_id()
  @productions.insert(id, Production { title, founder: tx.user_id })
  @crew.insert((id, tx.user_id), Person { name, role: :supervisor, rank: 0 })
  id
}

// One page of the productions that the caller is on, as ids and titles.
pub fn State.productions_of(
  self,
  caller: http.SignedIn<Text>,
  paging: Paging,
) -> store.Page<(Text, Text)> {
  @crew.all_with_key(it => it.account, caller.id).page(paging.from, paging.limit, ((id, _), _) => {
    (id, @productions.get(id)?.title else panic("a production is never removed"))
  })
}

pub fn State.current_crew(self, viewer: Viewer) -> List<Person> {
  @crew.all().under(viewer.production).values().filter(person => person.role != :former)
}

// Adds the account with this name to the crew, or changes its role and rank.
pub fn State.put_person(
  edit self,
  edit tx: Tx,
  viewer: Viewer,
  name: Str,
  role: Role,
  rank: Rank,
) -> Person {
  viewer.permit(:set_up)
  account = error.found(tx.members.by_name(name))
  key = (viewer.production, account.id)
  if not @crew.has(key) {
    if role == :former { fail error.not_found() }
    quotas.check(:crew, @crew.count_under(viewer.production))
  }

  person = Person { name: account.name, role, rank }
  @crew.put(key, person)
  if not @has_supervisor(viewer.production) {
    fail error.conflict("A production needs a supervisor.", code: "last_supervisor")
  }

  if role == :former { tx.withhold_stored_responses(account.id) }
  person
}

fn State.has_supervisor(self, production: Str) -> Bool {
  @crew.all().under(production).values().any(person => person.role == :supervisor)
}
