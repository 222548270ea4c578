// What admins do to people's accounts. They can demote or disable each other too, but nobody can
// demote or disable themselves, so an admin is always left.
//
// Nothing here sets a password or an address, since whoever can do that can sign in as anyone, and
// read what's private to them. People choose their own passwords, by a link that's mailed to them.
import calls { Edit }
import fields
import unicode
import server/backend { After, Staff, Tx }
import server/members
import server/password_reset
import ./account
import ./account { UserName }
import ./account_mail
import ./roles
import ./roles { Role }
import ./state { database, State }

// The first admin has nobody to invite them, so they come from the settings. If no admin can sign
// in, a new ADMIN_EMAIL adds another, who can then disable the old ones.
pub fn add_first_admin() {
  members.add_admin_from_env_with(
    "ADMIN_EMAIL",
    "ADMIN_PASSWORD",
    database,
    Role.admin.rank(),
    (draft, _) => {
      if not roles.is_admin(draft.tx.role) { panic("the change is the new admin's own") }
      draft.state.names.insert(draft.tx.user_id, "Admin")
    },
  )
}

// `may_change` is whether this admin may change their role or disable them.
pub data Person {
  key id: Text,
  name: Text,
  email: Text,
  role: Role,
  is_invited: Bool,
  is_disabled: Bool,
  may_change: Bool,
}

pub Person is fields.Fields

export query list(staff: Staff) -> List<Person> {
  database.members().list().items.map(member => Person {
    id: member.id,
    name: account.name_of(database.state(), member.id),
    email: member.name,
    role: roles.with_rank(member.role),
    is_invited: member.invited,
    is_disabled: member.disabled,
    may_change: member.id != staff.id,
  })
}

// Adds a member, and mails them a link. Until they've used it, inviting them again sends a new one.
// Checking the mail settings needs a port, which a transaction can't use. So this returns `After`,
// and Invitation's `save` is the transaction.
export mutation invite(_: Staff, name: UserName, email: Text, role: Role) -> After<Invitation, ()> {
  account_mail.check_can_send()
  After(Invitation { name, email, role })
}

data Invitation { name: UserName, email: Text, role: Role }

Invitation is backend.Change {
  fn save(self, staff: Staff, edit db: State, edit tx: Tx) {
    member = password_reset.invite(edit tx, @email, members.as_staff(staff), database)
    members.set_role(edit tx, member.id, @role.rank(), members.as_staff(staff), database)
    set_name(edit db, member.id, @name)
  }
}

// An admin may correct anyone's name, including their own.
export mutation rename(_: Staff, edit db: State, id: Text, change: Edit<UserName>) -> UserName {
  claim succeeds
    == ((old db).names.row(id) is some(was)
      and (some(change.over(was)) catch _ { none }) is some(wanted)
      and may_be_named(old db, id, wanted))
  claim if succeeds {
    (old db).names.row(id) is some(was) and db.names.row(id) == some(change.over(was))
  }

  claim db.names.differs_only_at((old db).names, id)

  saved = db.names.get(id) else fail calls.not_found("There's no such person.")
  name = change.over(saved)
  set_name(edit db, id, name)
  name
}

fn set_name(edit db: State, id: Str, name: UserName) {
  claim succeeds == may_be_named(old db, id, name)

  if db.names.get(id) == name { return }
  key = unicode.name_key(name)
  names = db.names.all().to_list()
  prove every (other_id, other) in names { db.names.row(other_id) == some(other) }
  if names.any(((other_id, other)) => other_id != id and unicode.name_key(other) == key) {
    fail calls.invalid("That name is taken.", field: "name")
  }

  db.names.put(id, name)
}

// It's their name already, or nobody else's is the same but for capitals and spaces at its ends.
spec fn may_be_named(db: State, id: Str, name: Str) -> Bool {
  db.names.row(id) == name or every other_id: Text {
    if other_id != id and db.names.row(other_id) is some(other) {
      unicode.name_key(other) != unicode.name_key(name)
    }
  }
}

// Removes someone who hasn't accepted, which ends their link and frees their address.
export mutation withdraw(staff: Staff, edit db: State, edit tx: Tx, id: Text) {
  members.withdraw_invitation(edit tx, id, members.as_staff(staff), database)
  db.names.remove(id)
}

export mutation set_role(staff: Staff, edit _db: State, edit tx: Tx, id: Text, role: Role) {
  members.set_role(edit tx, id, role.rank(), members.as_staff(staff), database)
}

// For someone who has left. They're signed out and can't sign in, and their rows stay.
export mutation set_disabled(
  staff: Staff,
  edit _db: State,
  edit tx: Tx,
  id: Text,
  is_disabled: Bool,
) {
  if is_disabled {
    members.disable(edit tx, id, members.as_staff(staff), database)
  } else {
    members.enable(edit tx, id, members.as_staff(staff), database)
  }
}
