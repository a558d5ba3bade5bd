// The tables, and the rules that the database itself keeps.
import server/db
import server/db_rules
import server/idempotency_sql

pub type Migrations {}

// At startup the server runs any of these that it hasn't run before. To change a table, add a step
// at the end, and never edit one that has run.
pub Migrations is db.Schema {
  steps = [
    // Another app has another id, so neither starts on the other's database.
    db.app_id("91fa678c7416e71f"),
    idempotency_sql.create_table,
    db.step(
      "create_account",
      """
        create table account (
          id bigserial primary key,
          name text not null,
          roles text[] not null,
          token_hash bytea unique)
        """,
    ),
    db.step(
      "create_part",
      """
        create table part (id bigserial primary key, number text not null, name text not null);
        create unique index part_by_number on part (lower(number))
        """,
    ),
    db.step(
      "create_revision",
      """
        alter table part add latest_revision bigint not null default 0;
        create table revision (
          part_id bigint not null references part,
          revision bigint not null,
          drawing text not null,
          reason text not null,
          created_by bigint not null references account,
          created_at timestamptz not null default now(),
          primary key (part_id, revision));
        create table operation (
          part_id bigint not null,
          revision bigint not null,
          position bigint not null,
          code text not null,
          process text not null,
          tool text not null,
          factory text not null,
          processor_id bigint references account,
          primary key (part_id, revision, code),
          foreign key (part_id, revision) references revision);
        create table requirement (
          part_id bigint not null,
          revision bigint not null,
          position bigint not null,
          number text not null,
          description text not null,
          operation_code text not null,
          criterion jsonb not null,
          changed_in bigint not null check (changed_in between 1 and revision),
          changes text[] not null,
          primary key (part_id, revision, number),
          foreign key (part_id, revision, operation_code) references operation)
        """,
    ),
    db.step(
      "create_submission",
      """
        create table submission (
          id bigserial primary key,
          part_id bigint not null,
          revision bigint not null,
          serial text not null,
          reference text not null,
          measured_by bigint not null references account,
          submitted_at timestamptz not null default now(),
          unique (part_id, id, revision),
          foreign key (part_id, revision) references revision);
        create table result (
          part_id bigint not null,
          revision bigint not null,
          submission_id bigint not null,
          position bigint not null,
          requirement text not null,
          reading jsonb not null,
          gauge text,
          primary key (part_id, requirement, submission_id),
          foreign key (part_id, submission_id, revision)
            references submission (part_id, id, revision),
          foreign key (part_id, revision, requirement) references requirement);
        create index result_by_submission on result (submission_id)
        """,
    ),
    db.step(
      "index_processors",
      """
        create index operation_by_processor on operation (processor_id, part_id, revision)
        """,
    ),
    db.step(
      "create_signature",
      """
        create table signature (
          part_id bigint not null,
          revision bigint not null,
          signed_by bigint not null references account,
          signed_at timestamptz not null default now(),
          primary key (part_id, revision),
          foreign key (part_id, revision) references revision)
        """,
    ),

    // A report is worked out from these tables, so their rows are never changed or deleted.
    db_rules.on_update("revision_is_final", "revision", "false"),
    db_rules.on_delete("revision_is_kept", "revision", "false"),
    db_rules.on_update("operation_is_final", "operation", "false"),
    db_rules.on_delete("operation_is_kept", "operation", "false"),
    db_rules.on_update("requirement_is_final", "requirement", "false"),
    db_rules.on_delete("requirement_is_kept", "requirement", "false"),
    db_rules.on_update("submission_is_final", "submission", "false"),
    db_rules.on_delete("submission_is_kept", "submission", "false"),
    db_rules.on_update("result_is_final", "result", "false"),
    db_rules.on_delete("result_is_kept", "result", "false"),
    db_rules.on_update("signature_is_final", "signature", "false"),
    db_rules.on_delete("signature_is_kept", "signature", "false"),
    db_rules.on_insert(
      "nothing_submitted_after_signing",
      "submission",
      """
        not exists (
          select 1 from signature where part_id = new.part_id and revision >= new.revision)
        """,
    ),

    // Nor is a row added to a submission or a revision afterward. `now()` is when the transaction
    // began, so these only pass in the one that saved it.
    db_rules.on_insert(
      "result_comes_with_submission",
      "result",
      "exists (select 1 from submission where id = new.submission_id and submitted_at = now())",
    ),
    db_rules.on_insert(
      "operation_comes_with_revision",
      "operation",
      """
        exists (
          select 1 from revision
          where part_id = new.part_id and revision = new.revision and created_at = now())
        """,
    ),
    db_rules.on_insert(
      "requirement_comes_with_revision",
      "requirement",
      """
        exists (
          select 1 from revision
          where part_id = new.part_id and revision = new.revision and created_at = now())
        """,
    ),

    // A report also names the part, and whoever measured it and signed for it.
    db_rules.on_update(
      "part_keeps_its_name",
      "part",
      "new.id = old.id and new.number = old.number and new.name = old.name",
    ),
    db_rules.on_delete("part_is_kept", "part", "false"),
    db_rules.on_update(
      "account_keeps_its_name",
      "account",
      "new.id = old.id and new.name = old.name",
    ),
    db_rules.on_delete("account_is_kept", "account", "false"),

    // The proofs stop at the statements that load and save rows. These check the same rules on the
    // rows themselves, all but whether a reading conforms.
    db_rules.always(
      "revisions_are_consecutive",
      "part",
      """
        (select count(*) = part.latest_revision and coalesce(max(revision), 0) = count(*)
          from revision where part_id = part.id)
        """,
    ),
    db_rules.on_insert(
      "carried_requirement_is_unchanged",
      "revision",
      """
        not exists (
          select number, description, operation_code, criterion, changed_in from requirement
          where part_id = new.part_id and revision = new.revision and changed_in < new.revision
          except
          select number, description, operation_code, criterion, changed_in from requirement
          where part_id = new.part_id and revision = new.revision - 1)
        """,
    ),
    db_rules.on_insert(
      "carried_operation_is_unchanged",
      "revision",
      """
        not exists (
          select operation_code from requirement
          where part_id = new.part_id and revision = new.revision and changed_in < new.revision
          except
          select code from operation
          where part_id = new.part_id and revision in (new.revision - 1, new.revision)
          group by code, process, tool, factory, processor_id having count(*) = 2)
        """,
    ),

    // A rule on each result would lock a row of the library's for each, and large submissions for
    // different parts could then conflict. The first test spares most of them the second.
    db_rules.on_insert(
      "submission_is_the_latest",
      "submission",
      """
        not exists (
          select 1 from submission
          where part_id = new.part_id and (revision > new.revision or id > new.id))
        or not exists (
          select requirement from result where part_id = new.part_id and submission_id = new.id
          intersect
          select requirement from result
          where part_id = new.part_id and (revision > new.revision or submission_id > new.id))
        """,
    ),
    db_rules.on_insert(
      "signed_revision_is_the_latest",
      "signature",
      "not exists (select 1 from revision where part_id = new.part_id and revision > new.revision)",
    ),
    db_rules.on_insert(
      "signed_lines_have_others_results",
      "signature",
      """
        not exists (
          select 1 from requirement line
          where line.part_id = new.part_id and line.revision = new.revision and (
            select result.revision >= line.changed_in and submission.measured_by <> new.signed_by
            from result join submission on submission.id = result.submission_id
            where result.part_id = new.part_id and submission.part_id = new.part_id
              and result.requirement = line.number
            order by result.submission_id desc limit 1) is not true)
        """,
    ),

    // A record is dated as it's saved, under its part's lock, so that the dates are in the order
    // that things happened. `began_at` takes over the job of saying which transaction saved it.
    db.step(
      "add_revision_began_at",
      """
        alter table revision add began_at timestamptz;
        alter table revision alter began_at set default now()
        """,
    ),
    db.step(
      "add_submission_began_at",
      """
        alter table submission add began_at timestamptz;
        alter table submission alter began_at set default now()
        """,
    ),
    db_rules.on_insert(
      "result_comes_with_submission_2",
      "result",
      "exists (select 1 from submission where id = new.submission_id and began_at = now())",
    ),
    db_rules.on_insert(
      "operation_comes_with_revision_2",
      "operation",
      """
        exists (
          select 1 from revision
          where part_id = new.part_id and revision = new.revision and began_at = now())
        """,
    ),
    db_rules.on_insert(
      "requirement_comes_with_revision_2",
      "requirement",
      """
        exists (
          select 1 from revision
          where part_id = new.part_id and revision = new.revision and began_at = now())
        """,
    ),
    db_rules.drop("result_comes_with_submission"),
    db_rules.drop("operation_comes_with_revision"),
    db_rules.drop("requirement_comes_with_revision"),
    db.step(
      "date_revision_when_saved",
      "alter table revision alter created_at set default clock_timestamp()",
    ),
    db.step(
      "date_submission_when_saved",
      "alter table submission alter submitted_at set default clock_timestamp()",
    ),
    db.step(
      "date_signature_when_saved",
      "alter table signature alter signed_at set default clock_timestamp()",
    ),

    // This is the earlier rule, in the form that the last section of src/evidence.stet explains.
    db_rules.on_insert(
      "signed_lines_have_others_results_2",
      "signature",
      """
        not exists (
          select 1 from requirement line
          where line.part_id = new.part_id and line.revision = new.revision and (
            select result.revision >= line.changed_in and new.signed_by <> (
              select measured_by from submission
              where submission.part_id = new.part_id and submission.id = result.submission_id)
            from result
            where result.part_id = new.part_id
              and result.requirement between line.number and line.number
            order by result.requirement desc, result.submission_id desc limit 1) is not true)
        """,
    ),
    db_rules.drop("signed_lines_have_others_results"),

    // A failure may arrive after its requirement has a result for a later revision. The database
    // doesn't judge readings, so the server marks those that it takes for a superseded revision.
    db.step(
      "add_result_is_late_failure",
      "alter table result add is_late_failure boolean not null default false",
    ),
    db_rules.on_insert(
      "submission_is_the_latest_2",
      "submission",
      """
        not exists (
          select 1 from submission
          where part_id = new.part_id and (revision > new.revision or id > new.id))
        or (
          not exists (
            select requirement from result where part_id = new.part_id and submission_id = new.id
            intersect
            select requirement from result where part_id = new.part_id and submission_id > new.id)
          and not exists (
            select requirement from result
            where part_id = new.part_id and submission_id = new.id and not is_late_failure
            intersect
            select requirement from result where part_id = new.part_id and revision > new.revision))
        """,
    ),
    db_rules.drop("submission_is_the_latest"),

    // So a line's last result to arrive may be one that doesn't count for it.
    db_rules.on_insert(
      "signed_lines_have_others_results_3",
      "signature",
      """
        not exists (
          select 1 from requirement line
          where line.part_id = new.part_id and line.revision = new.revision and (
            select new.signed_by <> (
              select measured_by from submission
              where submission.part_id = new.part_id and submission.id = result.submission_id)
            from result
            where result.part_id = new.part_id
              and result.requirement between line.number and line.number
              and result.revision >= line.changed_in
            order by result.requirement desc, result.submission_id desc limit 1) is not true)
        """,
    ),
    db_rules.drop("signed_lines_have_others_results_2"),

    // The server marks every failure, so that a line's can be found without reading its passes.
    // Those already saved are judged here, once. An older build wouldn't mark its own, so it can
    // neither save a result nor start.
    db_rules.drop("result_is_final"),
    db.step(
      "add_result_is_failure",
      """
        alter table result add is_failure boolean not null default false;
        with scale (unit, angstroms) as (
          values ('mm', 10000000), ('um', 10000), ('in', 254000000), ('uin', 254))
        update result set is_failure = true
        from (
          select part_id, revision, number,
            coalesce((criterion->>'min')::numeric,
              (criterion->>'nominal')::numeric - (criterion->>'minus')::numeric)
              * coalesce(angstroms, 1) as low,
            coalesce((criterion->>'max')::numeric,
              (criterion->>'nominal')::numeric + (criterion->>'plus')::numeric)
              * coalesce(angstroms, 1) as high
          from requirement left join scale on unit = criterion->>'unit') line
        where (line.part_id, line.revision, line.number)
            = (result.part_id, result.revision, result.requirement)
          and (reading->>'kind' = 'failed' or exists (
            select 1 from jsonb_array_elements_text(reading->'values') value
            where value::numeric
              * coalesce((select angstroms from scale where unit = reading->>'unit'), 1)
              not between low and high));
        alter table result alter is_failure drop default;
        create index failure_by_line on result (part_id, requirement, submission_id) where is_failure
        """,
    ).block_rollback(),
    db_rules.on_update("result_is_final_2", "result", "false"),

    // A disposition is about the failures that one submission has for these `requirements`.
    db.step(
      "create_disposition",
      """
        create table disposition (
          id bigserial primary key,
          part_id bigint not null,
          revision bigint not null,
          submission_id bigint not null references submission,
          requirements text[] not null,
          decision text not null,
          reference text not null,
          reason text not null,
          decided_by bigint not null references account,
          decided_at timestamptz not null default clock_timestamp(),
          foreign key (part_id, revision) references revision);
        create index disposition_by_part on disposition (part_id, revision)
        """,
    ),
    db_rules.on_update("disposition_is_final", "disposition", "false"),
    db_rules.on_delete("disposition_is_kept", "disposition", "false"),
    db_rules.on_insert(
      "nothing_decided_after_signing",
      "disposition",
      """
        not exists (
          select 1 from signature where part_id = new.part_id and revision >= new.revision)
        """,
    ),
    db_rules.on_insert(
      "disposition_is_for_others_results",
      "disposition",
      """
        exists (
          select 1 from submission
          where id = new.submission_id and part_id = new.part_id and measured_by <> new.decided_by)
        """,
    ),

    // A report that's already signed lists no failures, and mustn't gain any. An older build would
    // sign without looking at them, so there's no default.
    db.step(
      "add_signature_lists_failures",
      """
        alter table signature add lists_failures boolean not null default false;
        alter table signature alter lists_failures drop default
        """,
    ),

    // Each failure that counts has a disposition, and neither it nor any of those is the signer's.
    db_rules.on_insert(
      "signed_failures_have_others_dispositions",
      "signature",
      """
        new.lists_failures and not exists (
          select requirement, submission_id from result
          where result.part_id = new.part_id and is_failure and result.revision >= (
            select changed_in from requirement line
            where line.part_id = new.part_id and line.revision = new.revision
              and line.number = result.requirement)
          except (
            select unnest(requirements), submission_id from disposition
            where disposition.part_id = new.part_id and new.signed_by <> (
              select measured_by from submission
              where submission.part_id = new.part_id and submission.id = disposition.submission_id)
            except
            select unnest(requirements), submission_id from disposition
            where part_id = new.part_id and decided_by = new.signed_by))
        """,
    ),

    // A signature comes with the name of everyone whom its report could show, as it was then.
    db.step(
      "create_signed_name",
      """
        create table signed_name (
          part_id bigint not null,
          revision bigint not null,
          account_id bigint not null references account,
          name text not null,
          primary key (part_id, revision, account_id),
          foreign key (part_id, revision) references signature)
        """,
    ),
    db_rules.on_update("signed_name_is_final", "signed_name", "false"),
    db_rules.on_delete("signed_name_is_kept", "signed_name", "false"),
    db_rules.on_insert(
      "signature_comes_with_names",
      "signature",
      """
        not exists (
          select new.signed_by
          union select measured_by from submission where part_id = new.part_id
          union select decided_by from disposition where part_id = new.part_id
          except
          select account_id from signed_name where part_id = new.part_id and revision = new.revision)
        """,
    ),

    // No name has changed yet. This follows the rule, which stops an older build from signing, so
    // that it misses no signature. Such a build would show today's names, so it mustn't start.
    db.step(
      "fill_signed_name",
      """
        insert into signed_name (part_id, revision, account_id, name)
        select part_id, revision, account.id, account.name
        from (
          select part_id, revision, signed_by as account_id from signature
          union
          select part_id, signature.revision, measured_by
          from signature join submission using (part_id)
          union
          select part_id, signature.revision, decided_by
          from signature join disposition using (part_id)) named
        join account on account.id = named.account_id
        """,
    ).block_rollback(),

    // So an account's own name may now be corrected.
    db_rules.on_update("account_keeps_its_id", "account", "new.id = old.id"),
    db_rules.drop("account_keeps_its_name"),
  ]
}
