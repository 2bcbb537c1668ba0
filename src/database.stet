// The tables. `stet test` checks every statement in the program against them.
import server/db
import server/db_rules
import server/idempotency_sql

pub type Migrations {}

// At startup the server runs any of these that it hasn't run before. To change a table, add a step
// at the end, and never edit one that has run. For a rule that spans rows, such as a total, add a
// step from server/db_rules (`stet doc SQL-RULES.checked`).
pub Migrations is db.Schema {
  steps = [
    // Another app has another id, so neither starts on the other's database. Only change it if you
    // copy this project to begin a new app.
    db.app_id("bf31269fe932f612"),
    idempotency_sql.create_table,
    db.step(
      "create_account",
      """
        create table account (
          id bigserial primary key,
          name text not null,
          role text not null,
          token_hash bytea unique);
        insert into account (name, role) values ('admin', 'staff')
        """,
    ),
    db.step(
      "create_agency",
      "create table agency (id bigserial primary key, name text not null unique)",
    ),
    db.step(
      "add_roles",
      """
        alter table account
          add agency_id bigint references agency,
          add languages text[] not null default '\{}',
          add constraint agency_role check ((role = 'agency') = (agency_id is not null));
        update account set role = 'admin' where role = 'staff'
        """,
    ),
    db.step(
      "create_rate_card",
      """
        create table rate_card (
          agency_id bigint not null references agency,
          language text not null,
          new_rate numeric(11, 4) not null,
          similar_rate numeric(11, 4) not null,
          repeat_rate numeric(11, 4) not null,
          primary key (agency_id, language))
        """,
    ),
    db.step(
      "create_manual",
      """
        create table manual (
          id bigserial primary key,
          title text not null,
          revision int not null);
        create table wording (
          id bigserial primary key,
          hash bytea not null unique,
          text text not null,
          words int not null);
        create table passage (
          manual_id bigint not null references manual,
          key text not null,
          position int not null,
          wording_id bigint not null references wording,
          primary key (manual_id, key))
        """,
    ),
    db.step(
      "create_order",
      """
        create table translation_order (
          id bigserial primary key,
          manual_id bigint not null references manual,
          language text not null,
          agency_id bigint not null references agency,
          new_rate numeric(11, 4) not null,
          similar_rate numeric(11, 4) not null,
          repeat_rate numeric(11, 4) not null,
          is_open boolean not null default true,
          first_total numeric(18, 2) not null default 0,
          unique (id, manual_id, language));
        create unique index one_open_order on translation_order (manual_id, language) where is_open;
        create index order_by_agency on translation_order (agency_id, id);
        create table line (
          id bigserial primary key,
          order_id bigint not null,
          manual_id bigint not null,
          language text not null,
          key text not null,
          wording_id bigint not null references wording,
          kind text not null,
          based_on bigint references wording,
          price numeric(18, 2) not null check (price >= 0),
          status text not null default 'ordered',
          foreign key (order_id, manual_id, language)
            references translation_order (id, manual_id, language));
        create index line_by_order on line (order_id, id);
        create index line_by_wording on line (language, wording_id) where status <> 'cancelled';
        create unique index ordered_once on line (manual_id, language, key, wording_id)
          where status <> 'cancelled';
        create unique index full_rate_once on line (language, wording_id)
          where status <> 'cancelled' and kind <> 'repeat'
        """,
    ),
    db.step(
      "create_delivery",
      """
        create table delivery (
          id bigserial primary key,
          order_id bigint not null references translation_order,
          delivered_at timestamptz not null default now());
        create table translation (
          id bigserial primary key,
          delivery_id bigint not null references delivery,
          line_id bigint not null references line,
          text text not null);
        create index translation_by_line on translation (line_id, id)
        """,
    ),
    db.step(
      "add_reviews",
      """
        alter table translation
          add verdict text,
          add comment text,
          add reviewer_id bigint references account,
          add reviewed_at timestamptz;
        create index translation_pending on translation (id) where verdict is null;
        create unique index one_standing_translation on translation (line_id)
          where verdict is distinct from 'rejected'
        """,
    ),
    db.step(
      "create_change_order",
      """
        create table change_order (
          id bigserial primary key,
          order_id bigint not null references translation_order,
          number int not null,
          amount numeric(18, 2) not null,
          issued_at timestamptz not null default now(),
          unique (order_id, number));
        create table change_item (
          change_order_id bigint not null references change_order,
          line_id bigint not null references line,
          action text not null,
          amount numeric(18, 2) not null,
          primary key (change_order_id, line_id))
        """,
    ),
    db.step(
      "index_line_basis",
      "create index line_by_basis on line (based_on, language) where status <> 'cancelled'",
    ),
    db.step(
      "create_invoice",
      """
        create table invoice (
          id bigserial primary key,
          agency_id bigint not null references agency,
          number text not null,
          total numeric(20, 2) not null,
          payable numeric(20, 2) not null,
          status text not null,
          received_at timestamptz not null default now());
        create index invoice_by_agency on invoice (agency_id, id);
        create unique index approved_once on invoice (agency_id, number) where status = 'approved';
        create table invoice_item (
          invoice_id bigint not null references invoice,
          position int not null,
          line_id bigint not null,
          amount numeric(18, 2) not null,
          price numeric(18, 2),
          finding text not null,
          primary key (invoice_id, position));
        alter table line
          add invoice_id bigint references invoice,
          add constraint only_accepted_is_billed check (invoice_id is null or status = 'accepted')
        """,
    ),
    db.step("index_order_manual", "create index order_by_manual on translation_order (manual_id)"),
    db_rules.on_update(
      "delivered_is_kept",
      "line",
      "new.status <> 'cancelled' or old.status not in ('delivered', 'accepted')",
    ),
    db_rules.on_update(
      "billed_is_final",
      "line",
      """
        old.invoice_id is null
          or (new.invoice_id is not distinct from old.invoice_id and new.price = old.price)
        """,
    ),

    // One edit can reprice a line, and also keep or restore it.
    db.step(
      "index_change_item_action",
      """
        create unique index concurrently if not exists change_item_once
          on change_item (change_order_id, line_id, action)
        """,
    ),
    db.step(
      "key_change_item_by_action",
      """
        alter table change_item
          drop constraint change_item_pkey,
          add constraint change_item_pkey primary key using index change_item_once
        """,
    ),

    // A line is in review, or accepted, just when one of its translations is. The keys say that
    // both ways, and cost a large edit nothing, since `standing` is null for the lines it changes.
    db.step(
      "add_line_standing",
      """
        alter table line
          add standing text generated always as
            (case when status in ('delivered', 'accepted') then status end) stored,
          add unique (id, standing)
        """,
    ),
    db.step(
      "add_translation_standing",
      """
        alter table translation
          add standing text generated always as
            (nullif(coalesce(verdict, 'delivered'), 'rejected')) stored,
          add unique (line_id, standing),
          add constraint verdict_is_known check (verdict in ('accepted', 'rejected'))
        """,
    ),
    db.step(
      "tie_status_to_verdict",
      """
        alter table line add constraint status_has_its_verdict foreign key (id, standing)
          references translation (line_id, standing) deferrable initially deferred;
        alter table translation add constraint verdict_has_its_status foreign key (line_id, standing)
          references line (id, standing) deferrable initially deferred
        """,
    ),
    db_rules.on_update(
      "verdict_is_final",
      "translation",
      "old.verdict is null and new.line_id = old.line_id and new.text = old.text",
    ),

    db_rules.on_update(
      "status_moves_forward",
      "line",
      """
        new.status = old.status
          or (old.status in ('ordered', 'rejected') and new.status in ('delivered', 'cancelled'))
          or (old.status = 'delivered' and new.status in ('accepted', 'rejected'))
        """,
    ),
    db_rules.drop("delivered_is_kept"),  // The rule above forbids all that it did.
    db_rules.on_update(
      "rejected_is_kept_while_open",
      "line",
      """
        old.status <> 'rejected' or new.status <> 'cancelled'
          or not (select is_open from translation_order where id = new.order_id)
        """,
    ),
    db_rules.on_update("closed_is_final", "translation_order", "old.is_open or not new.is_open"),
    db_rules.on_delete("line_is_kept", "line", "false"),

    db.step(
      "index_line_invoice",
      """
        create index concurrently if not exists line_by_invoice on line (invoice_id)
          where invoice_id is not null
        """,
    ),
    db_rules.always(
      "invoice_matches_its_lines",
      "invoice",
      """
        (select case invoice.status
            when 'approved' then sum(line.price) = invoice.total
              and bool_and(translation_order.agency_id = invoice.agency_id)
            else count(*) = 0
          end
          from line join translation_order on translation_order.id = line.order_id
          where line.invoice_id = invoice.id)
        """,
    ),
    db_rules.on_update("invoice_is_final", "invoice", "false"),

    // The database keeps `line_total` and `item_total` itself, once for each statement. Rules that
    // summed the rows would be run for each row, which nearly doubles the time of a large edit.
    db.step(
      "keep_line_total",
      """
        alter table translation_order add line_total numeric not null default 0;
        create function keep_line_total() returns trigger language plpgsql as $$
        begin
          if tg_op = 'INSERT' then
            update translation_order set line_total = line_total + rise
            from (
              select order_id, sum(price) as rise from new_lines
              where status <> 'cancelled' group by order_id) moved
            where id = order_id;
          else
            update translation_order set line_total = line_total + rise
            from (
              select order_id, sum(price) as rise from (
                select order_id, status, price from new_lines
                union all select order_id, status, -price from old_lines) both_ways
              where status <> 'cancelled' group by order_id) moved
            where id = order_id and rise <> 0;
          end if;
          return null;
        end $$;
        create trigger lines_added after insert on line referencing new table as new_lines
          for each statement execute function keep_line_total();
        create trigger lines_changed after update on line
          referencing old table as old_lines new table as new_lines
          for each statement execute function keep_line_total();
        update translation_order set line_total = (
          select coalesce(sum(price), 0) from line
          where order_id = translation_order.id and status <> 'cancelled')
        """,
    ),
    db.step(
      "keep_item_total",
      """
        alter table change_order add item_total numeric not null default 0;
        create function keep_item_total() returns trigger language plpgsql as $$
        begin
          update change_order set item_total = item_total + rise
          from (select change_order_id, sum(amount) as rise from new_items group by 1) moved
          where id = change_order_id;
          return null;
        end $$;
        create trigger items_added after insert on change_item referencing new table as new_items
          for each statement execute function keep_item_total();
        update change_order set item_total = (
          select coalesce(sum(amount), 0) from change_item where change_order_id = change_order.id)
        """,
    ),
    db_rules.always(
      "order_adds_up",
      "translation_order",
      """
        line_total = first_total
          + (select coalesce(sum(amount), 0) from change_order where order_id = translation_order.id)
        """,
    ),
    db_rules.always("change_order_adds_up", "change_order", "amount = item_total"),

    // A total can't be made to add up by rewriting its history. `first_total` is set just after an
    // order's first lines are added.
    db_rules.on_update(
      "terms_are_final",
      "translation_order",
      """
        (new.agency_id, new.new_rate, new.similar_rate, new.repeat_rate)
            = (old.agency_id, old.new_rate, old.similar_rate, old.repeat_rate)
          and (new.first_total = old.first_total or old.first_total = 0)
        """,
    ),
    db_rules.on_update(
      "change_order_is_final",
      "change_order",
      "(new.order_id, new.number, new.amount) = (old.order_id, old.number, old.amount)",
    ),
    db_rules.on_update("change_item_is_final", "change_item", "false"),
    db_rules.on_delete("change_item_is_kept", "change_item", "false"),

    db_rules.on_update(
      "judged_by_own_reviewer",
      "translation",
      """
        new.verdict is null or exists (
          select 1 from account, line
          where account.id = new.reviewer_id and line.id = new.line_id
            and account.role = 'reviewer' and line.language = any(account.languages))
        """,
    ),
    db_rules.on_insert("delivered_without_verdict", "translation", "new.verdict is null"),

    db.step(
      "index_line_accepted",
      """
        create index concurrently if not exists line_accepted on line (language, wording_id, id)
          where status = 'accepted'
        """,
    ),

    // A first total may be 0, so that can't mean that it's yet to be set. It's null until then,
    // which `order_adds_up` refuses at the commit.
    db.step(
      "start_without_first_total",
      "alter table translation_order alter first_total drop not null, alter first_total drop default",
    ),
    db_rules.on_update(
      "first_total_is_final",
      "translation_order",
      "old.first_total is null or new.first_total = old.first_total",
    ),
    db_rules.on_update(
      "agency_and_rates_are_final",
      "translation_order",
      """
        (new.agency_id, new.new_rate, new.similar_rate, new.repeat_rate)
          = (old.agency_id, old.new_rate, old.similar_rate, old.repeat_rate)
        """,
    ),
    db_rules.drop("terms_are_final"),  // The two rules above forbid all that it did.

    // It's a `context.Context`, or null for a line that's older than this step.
    db.step("add_line_context", "alter table line add context bigint"),
    db_rules.on_update("context_is_final", "line", "new.context is not distinct from old.context"),

    // An older build would take a reused line for its agency's work.
    db.step(
      "add_order_reuse",
      "alter table translation_order add reuse boolean not null default false",
    ).block_rollback(),
    db_rules.on_update("reuse_is_final", "translation_order", "new.reuse = old.reuse"),
    db.step(
      "add_reused_lines",
      """
        alter table line
          add reused_from bigint,
          add saving numeric(18, 2) not null default 0,
          add constraint reused_names_earlier_line
            check ((kind = 'reused') = (reused_from is not null) and reused_from < id);
        drop index full_rate_once;
        create unique index full_rate_once on line (language, wording_id)
          where status <> 'cancelled' and kind not in ('repeat', 'reused')
        """,
    ),

    // A translation that has no delivery is a reused line's copy. Its original may be a copy too,
    // but each is of an earlier line, so they lead back to one that a reviewer accepted.
    db.step("allow_copied_translations", "alter table translation alter delivery_id drop not null"),
    db_rules.on_insert(
      "delivered_or_truly_copied",
      "translation",
      """
        exists (
          select 1 from line
          where line.id = new.line_id and line.kind <> 'reused'
            and new.delivery_id is not null and new.verdict is null)
        or exists (
          select 1 from line
          join line earlier on earlier.id = line.reused_from
          join translation original on original.line_id = earlier.id
          where line.id = new.line_id and new.delivery_id is null
            and earlier.language = line.language and earlier.wording_id = line.wording_id
            and original.verdict = 'accepted' and original.text = new.text
            and (new.verdict is null or (new.verdict = 'accepted' and earlier.context = line.context)))
        """,
    ),
    db_rules.drop("delivered_without_verdict"),  // The rule above still asks that of a delivery.
    db_rules.on_update(
      "origin_is_final",
      "line",
      """
        (new.language, new.wording_id, new.reused_from)
          is not distinct from (old.language, old.wording_id, old.reused_from)
        """,
    ),
    db.step(
      "keep_reused_lines_free",
      """
        alter table line add constraint reused_is_free
          check (kind <> 'reused' or (price = 0 and invoice_id is null))
        """,
    ),

    // A copy is withdrawn if its line is cancelled before its review. `standing` has to show that,
    // and a new expression for it would rewrite the table, so a trigger takes that over.
    db.step(
      "allow_withdrawn_copies",
      """
        alter table translation
          add is_withdrawn boolean not null default false,
          add constraint only_unreviewed_copy_is_withdrawn
            check (not is_withdrawn or (delivery_id is null and verdict is null)),
          alter standing drop expression;
        create function keep_standing() returns trigger language plpgsql as $$
        begin
          new.standing = case
            when not new.is_withdrawn then nullif(coalesce(new.verdict, 'delivered'), 'rejected')
          end;
          return new;
        end $$;
        create trigger keep_standing before insert or update on translation
          for each row execute function keep_standing();
        drop index translation_pending;
        create index translation_pending on translation (id) where verdict is null and not is_withdrawn
        """,
    ),
    db_rules.on_update(
      "status_moves_forward_by_kind",
      "line",
      """
        new.status = old.status or case old.kind
          when 'reused' then old.status = 'delivered' and new.status in ('accepted', 'cancelled')
          else (old.status in ('ordered', 'rejected') and new.status in ('delivered', 'cancelled'))
            or (old.status = 'delivered' and new.status in ('accepted', 'rejected'))
        end
        """,
    ),
    db_rules.drop("status_moves_forward"),  // The rule above still asks that of an agency's lines.

    // A line that replaces a reused one keeps the comment that it was rejected with.
    db.step(
      "add_reuse_rejection",
      """
        alter table line add reuse_rejection text;
        create index line_reuse_rejected on line (manual_id, language)
          where reuse_rejection is not null
        """,
    ),

    // An acceptance can become a rejection, unless `only_accepted_is_billed` stops its line moving.
    db_rules.on_update(
      "verdict_is_final_or_taken_back",
      "translation",
      """
        new.line_id = old.line_id and new.text = old.text
          and (old.verdict is null or (old.verdict = 'accepted' and new.verdict = 'rejected'))
        """,
    ),
    db_rules.on_update(
      "status_moves_forward_or_taken_back",
      "line",
      """
        case
          when new.status = old.status then true
          when old.status = 'accepted' then
            new.status = (case old.kind when 'reused' then 'cancelled' else 'rejected' end)
          when old.kind = 'reused' then
            old.status = 'delivered' and new.status in ('accepted', 'cancelled')
          else (old.status in ('ordered', 'rejected') and new.status in ('delivered', 'cancelled'))
            or (old.status = 'delivered' and new.status in ('accepted', 'rejected'))
        end
        """,
    ),

    // So a line stops being accepted only by a verdict. Asking that in the rule above, by a
    // subquery, would slow every large edit.
    db_rules.on_delete(
      "acceptance_is_kept",
      "translation",
      "old.verdict is distinct from 'accepted'",
    ),

    // The three rules above forbid all else that these did.
    db_rules.drop("verdict_is_final"),
    db_rules.drop("status_moves_forward_by_kind"),

    // When a reviewer's acceptance goes, no context is left with only unreviewed copies of its
    // text.
    db_rules.on_update(
      "copies_go_with_acceptance",
      "translation",
      """
        old.verdict is null or (old.delivery_id is null and old.reviewer_id is null) or not exists (
          select 1 from line own
          join line twin on twin.language = own.language and twin.wording_id = own.wording_id
          join translation its on its.line_id = twin.id
          where own.id = new.line_id and twin.status = 'accepted'
            and its.verdict = 'accepted' and its.text = new.text
          group by twin.context
          having bool_and(its.delivery_id is null and its.reviewer_id is null))
        """,
    ),

    db.step(
      "index_translation_rejected",
      """
        create index concurrently if not exists translation_rejected on translation (line_id)
          where verdict = 'rejected'
        """,
    ),
    db.step("drop_line_reuse_rejected", "drop index concurrently if exists line_reuse_rejected"),

    // An older build would go by ids alone, and could give the full rate to the wrong line.
    db.step("add_inherited_rank", "alter table line add inherited_rank bigint").block_rollback(),
    db.step(
      "index_line_accepted_by_rank",
      """
        create index concurrently if not exists line_accepted_by_rank
          on line (language, wording_id, coalesce(inherited_rank, id)) where status = 'accepted'
        """,
    ),
    db.step("drop_line_accepted", "drop index concurrently if exists line_accepted"),
  ]
}
