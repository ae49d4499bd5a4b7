// Retires an admin as the server starts.
import settings
import server/members
import server/rules
import ./access
import ./state { database }

// Their saved roles then apply again. The library uses each `ADMIN_NAME` only once, so a later
// start can't undo this.
pub fn retire(name: Str) {
  database.change(rules.no_caller(), (_, tx) => {
    member = tx.members.by_name(name)
      else fail settings.invalid("RETIRE_ADMIN", "no account has that name")
    if not access.is_admin(member) { return }
    if tx.members.list().items.count(access.is_admin) == 1 {
      fail settings.invalid("RETIRE_ADMIN", "that's the only admin, so add another by ADMIN_NAME")
    }

    tx.allow_when_full()
    members.set_role(edit tx, member.id, 0, members.allowed_by_app(), database)
  })
}
