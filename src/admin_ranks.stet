// Keeps admins' roles apart, since an admin can only shut out those with a lower one.
// server/members can't list members inside a transaction, so this names its table.
import server/db
import ./access

// The earliest builds gave every admin the same role, and so can two copies that start at once. If
// any share one, all are ranked again by their ids, which begin with the time that they were added.
// Otherwise their roles are left alone, since those don't depend on a clock.
pub fn break_ties() {
  _ = db.execute(db.unchecked("""
    with admin as (select id, role from st_member where role >= {access.admin_role})
    update st_member set role = {access.admin_role} + ranked.earlier
    from (select id, rank() over (order by id collate "C") - 1 as earlier from admin) ranked
    where st_member.id = ranked.id and exists (select 1 from admin group by role having count(*) > 1)
    """))
}
