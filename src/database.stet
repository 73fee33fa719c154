// The tables.
import server/api_keys_sql
import server/db
import server/db_group
import server/db_rules
import server/idempotency_sql
import server/jobs_sql
import server/members_sql
import server/session_sql

pub const accounts: members_sql.Accounts = members_sql.Accounts {}

pub type Migrations {}

// At startup the server runs any of these that it hasn't run before. To change a table, add a step
// at the end, and never edit one that has run.
pub Migrations is db.Schema {
  steps = [
    // Another app has another id, so neither starts on the other's database.
    db.app_id("93bf91ecc41bd0a4"),
    db.step(
      "create_cell",
      """
        create table cell (
          id bigserial primary key,
          name text not null unique,
          revision bigint not null)
        """,
    ),
    members_sql.create_table,
    session_sql.create_table,
    idempotency_sql.create_table,
    db_group.create_table,

    // A layout is only kept in its revision, and the cell's row says which of those is current.
    db.step(
      "create_revision",
      """
        create table revision (
          cell_id bigint not null references cell,
          number bigint not null check (number >= 1),
          author_id text not null references st_member,
          made_at timestamptz not null default now(),
          note text not null,
          floor_mm bigint not null,
          layout jsonb not null,
          primary key (cell_id, number));
        alter table cell add constraint current_revision_exists
          foreign key (id, revision) references revision deferrable initially deferred
        """,
    ),

    // These bind every writer, including routes that are added later and other programs. A rule
    // on deletes also refuses a truncate.
    db_rules.on_update("revision_never_changes", "revision", "false"),
    db_rules.on_delete("revision_is_kept", "revision", "false"),
    db_rules.on_update("revision_never_falls", "cell", "new.revision >= old.revision"),

    // Invitations need these.
    jobs_sql.create_calls_table,
    members_sql.create_reset_table,
    api_keys_sql.create_table,

    // A cell's revisions run from 1 to its current one, so none can be hidden or slipped in later.
    db_rules.always(
      "current_revision_is_highest",
      "cell",
      "revision = (select max(number) from revision where cell_id = cell.id)",
    ),
    db_rules.on_insert(
      "revision_follows_another",
      "revision",
      """
        new.number = 1 or exists (
          select 1 from revision previous
          where previous.cell_id = new.cell_id and previous.number = new.number - 1)
        """,
    ),

    // The rule of layout.stet, for rows that other programs write: each inner box, grown by its
    // margin, lies in a box of the outer zone. `box` has floats, which are exact at these sizes.
    // Each `offset 0` has its subquery worked out once, and not wherever it's used.
    db_rules.always(
      "revision_holds",
      "revision",
      """
        (select bool_and((
          select bool_and((
            box(
              point(b.min_x - pair.margin, b.min_y - pair.margin),
              point(b.max_x + pair.margin, b.max_y + pair.margin))
            <@ any(pair.outer_boxes)) is true)
          from jsonb_to_recordset(pair.inner_zone) b(min_x int8, min_y int8, max_x int8, max_y int8)
        ) is true)
        from (
          select
            saved.zones -> named.inner_zone as inner_zone,
            array(
              select box(point(b.min_x, b.min_y), point(b.max_x, b.max_y))
              from jsonb_to_recordset(saved.zones -> named.outer_zone)
                b(min_x int8, min_y int8, max_x int8, max_y int8)) as outer_boxes,
            greatest(
              revision.floor_mm,
              ((saved.given ->> named.speed)::int8 * (saved.given ->> 'stopping_time_ms')::int8 + 999)
                / 1000 + (saved.given ->> 'reach_mm')::int8) as margin
          from
            (select revision.layout -> 'zones', revision.layout -> 'parameters' offset 0)
              saved(zones, given),
            (values
              ('slowdown', 'warning', 'warning_speed_mm_per_s'),
              ('stop', 'slowdown', 'slowdown_speed_mm_per_s')) named(inner_zone, outer_zone, speed)
          offset 0) pair)
        """,
    ),

    // `revision_holds` takes these for granted: `greatest` skips a null, and `box` turns a box the
    // right way out. They're `not valid` so that an older bad row, which can't be deleted, doesn't
    // stop the server from starting.
    db.step(
      "check_revision_numbers",
      """
        alter table revision
          add constraint revision_has_parameters check (jsonb_path_exists(layout, 'strict $.parameters ? (
            0 <= @.warning_speed_mm_per_s && @.warning_speed_mm_per_s <= 1000000
            && 0 <= @.slowdown_speed_mm_per_s && @.slowdown_speed_mm_per_s <= 1000000
            && 0 <= @.stopping_time_ms && @.stopping_time_ms <= 1000000
            && 0 <= @.reach_mm && @.reach_mm <= 1000000000)')) not valid,
          add constraint revision_has_boxes check (
            jsonb_path_query_array(layout, 'strict $.zones.*[*]')
              = jsonb_path_query_array(layout, 'strict $.zones.*[*] ? (
                -1000000000 <= @.min_x && @.min_x < @.max_x && @.max_x <= 1000000000
                && -1000000000 <= @.min_y && @.min_y < @.max_y && @.max_y <= 1000000000)')) not valid,
          add constraint revision_has_floor check (floor_mm between 0 and 1000000000) not valid,
          add constraint revision_has_time check (made_at between '1970-01-01Z' and '9999-12-31Z') not valid
        """,
    ).ignorable(),

    // Older builds kept invitations when an admin was disabled, and didn't record when that was. So
    // all end if an admin is disabled, or may have been: they're outranked, and were signed out
    // once.
    db.step(
      "end_invitations_that_outlived_an_admin",
      """
        delete from st_reset_code
        where member_id in (select id from st_member where login = 'invited') and exists (
          select 1 from st_member admin
          where admin.role >= 1 and (admin.disabled
            or admin.sign_outs > 0 and admin.role < (select max(role) from st_member)))
        """,
    ).block_rollback(),

    // The first start adds the row. An older build would go by its own setting instead.
    db.step(
      "create_site",
      """
        create table site (
          is_only_row boolean primary key default true check (is_only_row),
          floor_mm bigint not null check (floor_mm between 0 and 1000000000))
        """,
    ).block_rollback(),

    // Names are unique without their spare spaces and the case of A to Z, which is all that `lower`
    // folds under "C". Where cells already look alike, the first keeps the name from any new cell,
    // and the others stay out of the index. `set constraints` runs the rules that the update set
    // off, since an index can't be built while they're pending.
    db.step(
      "keep_cell_names_apart",
      """
        alter table cell add column is_old_look_alike boolean not null default false;
        update cell set is_old_look_alike = true
        where id not in (
          select min(id) from cell
          group by regexp_replace(btrim(lower(name collate "C"), ' '), ' +', ' ', 'g'));
        set constraints all immediate;
        create unique index cell_by_plain_name
          on cell (regexp_replace(btrim(lower(name collate "C"), ' '), ' +', ' ', 'g'))
          where not is_old_look_alike
        """,
    ),

    // A cell is commissioned once it has a row here. An older build knows nothing of that.
    db.step(
      "create_commissioning",
      """
        create table commissioning (
          cell_id bigint primary key references cell,
          revision bigint not null,
          engineer_id text not null references st_member,
          made_at timestamptz not null default now()
            check (made_at between '1970-01-01Z' and '9999-12-31Z'))
        """,
    ).block_rollback(),
    db_rules.on_update("commissioning_never_changes", "commissioning", "false"),
    db_rules.on_delete("commissioning_is_kept", "commissioning", "false"),
    db_rules.on_insert(
      "commissioning_is_current",
      "commissioning",
      "new.revision = (select revision from cell where id = new.cell_id)",
    ),

    // A proposal's layout is kept apart from the revisions, where no pull looks.
    db.step(
      "create_proposal",
      """
        create table proposal (
          cell_id bigint not null references cell,
          number bigint not null check (number >= 1),
          based_on bigint not null,
          author_id text not null references st_member,
          made_at timestamptz not null default now()
            check (made_at between '1970-01-01Z' and '9999-12-31Z'),
          note text not null,
          layout jsonb not null,
          primary key (cell_id, number),
          foreign key (cell_id, based_on) references revision);
        create index proposal_by_base on proposal (cell_id, based_on)
        """,
    ),
    db_rules.on_update("proposal_never_changes", "proposal", "false"),
    db_rules.on_delete("proposal_is_kept", "proposal", "false"),
    db_rules.on_insert(
      "proposal_follows_another",
      "proposal",
      """
        new.number = 1 or exists (
          select 1 from proposal previous
          where previous.cell_id = new.cell_id and previous.number = new.number - 1)
        """,
    ),

    // The key lets a proposal be decided only once. An approval has the revision that it made, and
    // a rejection has a reason.
    db.step(
      "create_decision",
      """
        create table decision (
          cell_id bigint not null,
          proposal bigint not null,
          engineer_id text not null references st_member,
          made_at timestamptz not null default now()
            check (made_at between '1970-01-01Z' and '9999-12-31Z'),
          revision bigint,
          reason text,
          check ((revision is null) <> (reason is null)),
          primary key (cell_id, proposal),
          unique (cell_id, revision),
          foreign key (cell_id, proposal) references proposal,
          foreign key (cell_id, revision) references revision)
        """,
    ),
    db_rules.on_update("decision_never_changes", "decision", "false"),
    db_rules.on_delete("decision_is_kept", "decision", "false"),

    // The rules of signing off, which bind even an older build that's still running.
    db_rules.always(
      "revision_is_signed_off",
      "revision",
      """
        not exists (
          select 1 from commissioning
          where commissioning.cell_id = revision.cell_id and commissioning.revision < revision.number)
        or exists (
          select 1 from decision
          where decision.cell_id = revision.cell_id and decision.revision = revision.number)
        """,
    ),
    db_rules.on_insert(
      "approval_matches_its_proposal",
      "decision",
      """
        new.revision is null or exists (
          select 1 from proposal, revision
          where proposal.cell_id = new.cell_id and proposal.number = new.proposal
            and revision.cell_id = new.cell_id and revision.number = new.revision
            and revision.number = proposal.based_on + 1
            and revision.layout = proposal.layout
            and revision.note = proposal.note
            and revision.author_id = proposal.author_id
            and new.engineer_id <> proposal.author_id)
        """,
    ),

    // It's null unless the revision was made by a revert.
    db.step("add_reverted_to", "alter table revision add column reverted_to bigint"),
    db_rules.on_insert(
      "revert_matches_its_revision",
      "revision",
      """
        new.reverted_to is null or exists (
          select 1 from revision named
          where named.cell_id = new.cell_id and named.number = new.reverted_to
            and named.number < new.number
            and named.layout = new.layout)
        """,
    ),

    // A backup can't say which ids were given out after it, so a restored site's go on from the
    // time in microseconds, which is under 2^53 until the year 2255. It doesn't take the greater of
    // that and the backup's last id, since a clock that's behind would then repeat the next ones.
    db.clear_in_copies("select setval('cell_id_seq', (extract(epoch from now()) * 1000000)::int8)"),
  ]
}
