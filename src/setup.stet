// Setting up a production: its crew and their order of authority, and what notes can be about.
part of state

import server/members

// Returns the new production's id. Its founder is its first supervisor.
pub fn State.add_production(edit self, edit tx: Tx, title: Title) -> Text {
  check_quota(:productions, @productions.count_by(it => it.founder, tx.user_id))
  name = tx.members.get(tx.user_id)?.name else panic("an account is never removed")
  id = tx.new_id()
  @productions.insert(id, Production { title, founder: tx.user_id })
  @crew.insert((id, tx.user_id), Person { name, role: :supervisor, rank: 0 })
  id
}

// One page of the productions that the caller is on. `to_item` is given each one's id and title.
pub fn State.productions_of<T: Owned>(
  self,
  caller: http.SignedIn<Text>,
  paging: Paging,
  to_item: fn(Text, Text) -> T,
) -> Listing<T> {
  paging.page(@crew.all_with_key(it => it.account, caller.id), ((id, _), _) => {
    to_item(id, @productions.get(id)?.title else panic("a production is never removed"))
  })
}

pub fn State.current_crew(self, viewer: Viewer) -> List<Person> {
  @crew.all().under(viewer.production).values().filter(person => person.role != :former)
}

// Adds the account with this name to the crew, or changes its role and rank. Without a rank,
// someone who's on the crew keeps theirs, and anyone else gets 0.
pub fn State.put_person(
  edit self,
  tx: Tx,
  viewer: Viewer,
  name: Str,
  role: CurrentRole,
  rank: Rank?,
) -> Person {
  viewer.permit(:set_up)
  account = error.found(@account_named(viewer, tx.members, name))
  key = (viewer.production, account.id)
  if not @crew.has(key) { check_quota(:crew, @crew.count_under(viewer.production)) }

  current_rank = if @crew.get(key) is some(was) and was.role != :former { was.rank } else { 0 }
  person = Person { name: account.name, role, rank: rank else current_rank }
  @crew.put(key, person)
  @check_has_supervisor(viewer.production)
  person
}

// Takes someone off the crew. Their row stays, so this also succeeds if they had already left.
pub fn State.remove_person(edit self, edit tx: Tx, viewer: Viewer, name: Str) {
  viewer.permit(:set_up)
  (id, person) = error.found(@person_named(viewer, tx.members, name))

  // The store lets a removal through a full disk, but can't tell that this edit is one.
  if person.role != :former { tx.allow_when_full() }

  @crew.put((viewer.production, id), Person { name: person.name, role: :former, rank: 0 })
  @check_has_supervisor(viewer.production)
}

fn State.check_has_supervisor(self, production: Str) {
  if not @crew.all().under(production).values().any(person => person.role == :supervisor) {
    fail error.conflict("A production needs a supervisor.", code: "last_supervisor")
  }
}

// The name behind an account id that one of the production's rows holds.
pub fn State.name_of(self, viewer: Viewer, id: Str) -> Text {
  @crew.get((viewer.production, id))?.name else panic("a crew's rows are never removed")
}

// Older accounts may be named by an email address, which a stranger could have typed. So one of
// those is only found where it is or was on the crew.
fn State.account_named(
  self,
  viewer: Viewer,
  accounts: members.Members,
  name: Str,
) -> members.Member? {
  account = try accounts.any_by_name(name)
  if account.unconfirmed and not @crew.has((viewer.production, account.id)) { return none }
  account
}

// Finds someone who is or was on the crew, and returns their account id too.
pub fn State.person_named(
  self,
  viewer: Viewer,
  accounts: members.Members,
  name: Str,
) -> (Text, Person)? {
  account = try @account_named(viewer, accounts, name)
  person = try @crew.get((viewer.production, account.id))
  (account.id, person)
}

pub fn State.add_quality(edit self, viewer: Viewer, name: Name, quality: Quality) {
  viewer.permit(:set_up)
  error.check(quality.more != quality.less, "The two directions need different words.")
  key = (viewer.production, name)
  if @qualities.has(key) {
    fail error.conflict("That quality already exists.", code: "taken")
  }

  check_quota(:qualities, @qualities.count_under(viewer.production))
  @qualities.insert(key, quality)
}

pub fn State.all_qualities(self, viewer: Viewer) -> List<(Text, Quality)> {
  @qualities.all().under(viewer.production).map(row => (row.key().1, row.value()))
}

pub fn State.add_shot(edit self, viewer: Viewer, name: Name, shot: Shot) {
  viewer.permit(:set_up)
  key = (viewer.production, name)
  if @shots.has(key) {
    fail error.conflict("That shot already exists.", code: "taken")
  }

  check_quota(:shots, @shots.count_under(viewer.production))
  check_quota(
    :shots_in_sequence,
    @shots.count_by(it => it.sequence, (viewer.production, shot.sequence)),
  )
  @shots.insert(key, shot)
}

pub fn State.shot(self, viewer: Viewer, name: Str) -> Shot {
  error.found(@shots.get((viewer.production, name)))
}

pub fn State.all_shots(self, viewer: Viewer) -> store.Iter<(Text, Text), Shot> {
  from self
  claim not result.has_started

  @shots.all().under(viewer.production)
}

// Adds an element to a shot, or hands it to another artist.
pub fn State.assign(edit self, tx: Tx, viewer: Viewer, shot_name: Str, element: Name, artist: Str) {
  viewer.permit(:set_up)
  var shot = @shot(viewer, shot_name)
  if not shot.artists.has(element) { check_quota(:elements, shot.artists.size) }
  match @person_named(viewer, tx.members, artist) {
    some((id, person)) if may(person.role, :work) => shot.artists[element] = id
    else =>
      fail error.bad_request("Name an artist or a supervisor on the crew.", code: "not_an_artist")
  }

  @shots.put((viewer.production, shot_name), shot)
}
