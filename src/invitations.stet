// Ends invitations. server/members can only do that for one member at a time, and can't list them
// inside a transaction, so this names its tables.
import server/db { Tx }
import ./access

// Ends every unused invitation if this member is an admin, who may have seen any of their codes.
// It's one statement, so that an admin can't hold off being disabled by inviting thousands.
pub fn end_if_admin(edit tx: Tx, member_id: Str) {
  tx.execute(db.unchecked("""
    delete from st_reset_code
    where member_id in (select id from st_member where login = 'invited')
      and exists (select 1 from st_member where id = {member_id} and role >= {access.admin_role})
    """))
}
