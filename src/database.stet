// The tables. Every statement in the program is checked against them.
import server/db
import server/db_rules
import server/idempotency_sql
import server/row

// The database's clock, so that all copies of the server agree on the time.
pub fn now(edit tx: db.Tx) -> Moment { row.required(tx.one<Moment>("select now()")) }

pub type Migrations {}

// At startup the server runs any of these that it hasn't run before. To change a table, add a step
// at the end, and never edit one that has run. For a rule that spans rows, such as a total, add a
// step from server/db_rules.
pub Migrations is db.Schema {
  steps = [
    // Another app has another id, so neither starts on the other's database. Only change it if you
    // copy this project to begin a new app.
    db.app_id("72afcf275e308e6b"),
    idempotency_sql.create_table,
    db.step(
      "create_account",
      """
        create table account (
          id bigserial primary key,
          name text not null,
          role text not null,
          token_hash bytea unique);
        insert into account (name, role) values ('admin', 'agency')
        """,
    ),
    db.step(
      "create_place",
      """
        create table place (
          id bigserial primary key,
          name text not null,
          town_id bigint references place);
        create unique index place_listed_once on place (coalesce(town_id, 0), lower(name));
        create index place_by_town on place (town_id)
        """,
    ),
    db.step(
      "give_accounts_places",
      """
        alter table account
          add place_id bigint references place,
          add constraint local_roles_have_places
            check ((place_id is not null) = (role in ('officer', 'receiver')))
        """,
    ),
    db.step(
      "create_disaster",
      """
        create table disaster (
          id bigserial primary key,
          name text not null,
          pledge_hours integer not null check (pledge_hours > 0));
        create unique index disaster_listed_once on disaster (lower(name))
        """,
    ),
    db.step(
      "create_item",
      """
        create table item (code text primary key, name text not null, unit text not null);
        create table content (
          code text not null references item,
          item text not null references item,
          quantity bigint not null check (quantity > 0),
          primary key (code, item))
        """,
    ),
    db.step(
      "create_request",
      """
        create table request (
          id bigserial primary key,
          disaster_id bigint not null references disaster,
          place_id bigint not null references place,
          town_id bigint not null references place,
          revision bigint not null,
          constraint requested_once unique (disaster_id, place_id));
        create index request_by_town on request (disaster_id, town_id);
        create table revision (
          request_id bigint not null references request,
          number bigint not null,
          author_id bigint not null references account,
          made_at timestamptz not null default now(),
          primary key (request_id, number));
        create table line (
          request_id bigint not null references request,
          revision bigint not null,
          item text not null references item,
          quantity bigint not null check (quantity > 0),
          primary key (request_id, revision, item),
          foreign key (request_id, revision) references revision)
        """,
    ),
    db.step(
      "create_overlap",
      """
        create table overlap (
          request_id bigint not null references request,
          revision bigint not null,
          village_id bigint not null references place,
          item text not null references item,
          included bigint not null check (included >= 0),
          separate bigint not null check (separate >= 0),
          primary key (request_id, revision, village_id, item),
          foreign key (request_id, revision) references revision)
        """,
    ),
    db.step(
      "create_pledge",
      """
        create table pledge (
          id bigserial primary key,
          request_id bigint not null references request,
          donor_id bigint not null references account,
          line text not null references item,
          item text not null references item,
          quantity bigint not null check (quantity > 0),
          lapses_at timestamptz not null,
          is_withdrawn boolean not null default false);
        create index pledge_by_request on pledge (request_id, id);
        create index pledge_by_donor on pledge (donor_id, id)
        """,
    ),
    db.step(
      "create_shipment",
      """
        create table shipment (
          id bigserial primary key,
          pledge_id bigint not null references pledge,
          quantity bigint not null check (quantity > 0),
          shipped_at timestamptz not null default now());
        create index shipment_by_pledge on shipment (pledge_id)
        """,
    ),
    db_rules.always(
      "shipped_within_pledge",
      "pledge",
      "quantity >= (select coalesce(sum(quantity), 0) from shipment where pledge_id = pledge.id)",
    ),
    db.step(
      "confirm_deliveries",
      """
        alter table shipment
          add delivered bigint,
          add confirmed_by bigint references account,
          add confirmed_at timestamptz,
          add constraint delivered_within_shipment check (delivered between 0 and quantity),
          add constraint delivery_is_signed
            check (num_nulls(delivered, confirmed_by, confirmed_at) in (0, 3))
        """,
    ),
    // A request is at its latest revision, and stays with its place. It follows its village to
    // another town, so request_moves_on_or_changes_town has since replaced request_only_moves_on.
    db_rules.always(
      "request_is_at_latest_revision",
      "request",
      "revision = (select max(number) from revision where request_id = request.id)",
    ).ignorable(),
    db_rules.on_update(
      "request_only_moves_on",
      "request",
      """
        new.revision = old.revision + 1
        and (new.disaster_id, new.place_id, new.town_id) = (old.disaster_id, old.place_id, old.town_id)
        """,
    ).ignorable(),
    db_rules.on_insert(
      "request_is_in_its_town",
      "request",
      "new.town_id = (select coalesce(town_id, id) from place where id = new.place_id)",
    ).ignorable(),
    // A revision stays as it was filed. `now()` is when the transaction began, so only the one that
    // files a revision can add to its lists.
    db_rules.on_update("revision_is_final", "revision", "false").ignorable(),
    db_rules.on_delete("revision_is_kept", "revision", "false").ignorable(),
    db_rules.on_update("line_is_final", "line", "false").ignorable(),
    db_rules.on_delete("line_is_kept", "line", "false").ignorable(),
    db_rules.on_insert(
      "line_comes_with_revision",
      "line",
      "now() = (select made_at from revision where request_id = new.request_id and number = new.revision)",
    ).ignorable(),
    db_rules.on_update("overlap_is_final", "overlap", "false").ignorable(),
    db_rules.on_delete("overlap_is_kept", "overlap", "false").ignorable(),
    db_rules.on_insert(
      "overlap_comes_with_revision",
      "overlap",
      "now() = (select made_at from revision where request_id = new.request_id and number = new.revision)",
    ).ignorable(),
    // The proof that no need is dropped relies on this. Once for each revision is enough, since its
    // lists and the packs in them can't change, and check_village_move keeps a village in a town
    // whose overlaps name it. It isn't one of db_rules, because a rule of those that reads
    // `content` has all of the places take turns to file. It fails with their code, so the log
    // names the rule that was broken.
    db.step(
      "check_overlaps",
      """
        create function check_overlaps() returns trigger language plpgsql as $$
        declare
          filer bigint := (select place_id from request where id = new.request_id);
        begin
          if exists (
            select from overlap where request_id = new.request_id and revision = new.number
              and filer is distinct from (select town_id from place where id = village_id))
          then
            raise sqlstate '23R01' using constraint = 'overlaps_are_with_own_villages';
          end if;

          if exists (
            select from (
              select item, included as excess from overlap
              where request_id = new.request_id and revision = new.number
              union all
              select content.item, -line.quantity * content.quantity
              from line join content on content.code = line.item
              where request_id = new.request_id and revision = new.number) parts
            group by item having sum(excess) > 0)
          then
            raise sqlstate '23R01' using constraint = 'overlaps_fit_request';
          end if;

          return null;
        end $$;
        create constraint trigger check_overlaps after insert on revision
          deferrable initially deferred for each row execute function check_overlaps()
        """,
    ).ignorable(),
    // check_village_move has since replaced this.
    db_rules.on_update(
      "place_stays_in_its_town",
      "place",
      "new.town_id is not distinct from old.town_id",
    ).ignorable(),
    db_rules.on_update("content_is_final", "content", "false").ignorable(),
    db_rules.on_delete("content_is_kept", "content", "false").ignorable(),
    // What has been pledged and sent stays with its request, whatever is revised.
    db_rules.on_update(
      "pledge_is_only_withdrawn",
      "pledge",
      """
        new.is_withdrawn
        and (new.request_id, new.donor_id, new.line, new.item, new.quantity, new.lapses_at)
          = (old.request_id, old.donor_id, old.line, old.item, old.quantity, old.lapses_at)
        """,
    ).ignorable(),
    db_rules.on_delete("pledge_is_kept", "pledge", "false").ignorable(),
    db_rules.on_insert(
      "shipment_is_of_open_pledge",
      "shipment",
      """
        new.delivered is null
        and (select not is_withdrawn and new.shipped_at < lapses_at from pledge where id = new.pledge_id)
        """,
    ).ignorable(),
    db_rules.on_update(
      "shipment_is_only_confirmed",
      "shipment",
      """
        new.delivered is not null
        and (new.pledge_id, new.quantity, new.shipped_at) = (old.pledge_id, old.quantity, old.shipped_at)
        """,
    ).ignorable(),
    db_rules.on_delete("shipment_is_kept", "shipment", "false").ignorable(),
    // No route changes the admin's token, so one that was stored for it could never be revoked.
    db.step(
      "admin_has_no_stored_token",
      """
        update account set token_hash = null where id = 1;
        alter table account add constraint admin_has_no_stored_token
          check (id <> 1 or token_hash is null)
        """,
    ).ignorable(),
    // Only the transaction that lists an item can say what it holds.
    db.step("date_items", "alter table item add listed_at timestamptz not null default now()")
      .ignorable(),
    db_rules.on_insert(
      "content_comes_with_item",
      "content",
      "now() = (select listed_at from item where code = new.code)",
    ).ignorable(),
    db_rules.on_update("item_keeps_its_date", "item", "new.listed_at = old.listed_at").ignorable(),
    // shipment_is_of_open_pledge goes by this date.
    db_rules.on_insert("shipment_is_dated_now", "shipment", "new.shipped_at = now()").ignorable(),
    // This isn't ignorable, since an older build counts goods at a place that has sent them on.
    db.step(
      "create_transfer",
      """
        create table transfer (
          id bigserial primary key,
          from_request_id bigint not null references request,
          to_request_id bigint not null references request,
          item text not null references item,
          quantity bigint not null check (quantity > 0),
          delivered bigint,
          status text not null default 'in_transit',
          constraint delivered_within_transfer check (delivered between 0 and quantity),
          constraint status_fits_delivery check (
            status in ('cancelled', case when delivered is null then 'in_transit' else 'confirmed' end)));
        create index transfer_by_sender on transfer (from_request_id, id);
        create index transfer_by_destination on transfer (to_request_id, id)
        """,
    ),
    db_rules.on_insert(
      "transfer_is_within_its_disaster",
      "transfer",
      """
        new.status = 'in_transit' and new.from_request_id <> new.to_request_id
        and (select disaster_id from request where id = new.from_request_id)
          = (select disaster_id from request where id = new.to_request_id)
        """,
    ).ignorable(),
    db_rules.on_update(
      "transfer_is_only_settled",
      "transfer",
      """
        old.status <> 'cancelled' and new.status <> 'in_transit'
        and (new.from_request_id, new.to_request_id, new.item, new.quantity)
          = (old.from_request_id, old.to_request_id, old.item, old.quantity)
        """,
    ).ignorable(),
    db_rules.on_delete("transfer_is_kept", "transfer", "false").ignorable(),
    // The advisory relies on this, and an older build that's still serving would correct a delivery
    // without looking. It isn't one of db_rules, for the same reason as check_overlaps. So it only
    // covers a race between serializable transactions, as all of the server's are.
    db.step(
      "check_holdings",
      """
        create function check_holdings() returns trigger language plpgsql as $$
        declare
          holder bigint;
        begin
          if tg_table_name = 'shipment' then
            holder := (select request_id from pledge where id = new.pledge_id);
          elsif tg_op = 'INSERT' then
            holder := new.from_request_id;
          else
            holder := new.to_request_id;
          end if;

          if exists (
            select from content join (
              select item as code, sum(amount) as amount from (
                select item, delivered as amount from pledge join shipment on pledge_id = pledge.id
                where request_id = holder
                union all
                select item, delivered from transfer
                where to_request_id = holder and status = 'confirmed'
                union all
                select item, -quantity from transfer
                where from_request_id = holder and status <> 'cancelled') flows
              group by item) goods using (code)
            group by content.item having sum(amount * content.quantity) < 0)
          then
            raise sqlstate '23R01' using constraint = 'no_place_holds_less_than_nothing';
          end if;

          return null;
        end $$;
        create constraint trigger check_sender after insert on transfer
          deferrable initially deferred for each row execute function check_holdings();
        create constraint trigger check_destination after update on transfer
          deferrable initially deferred for each row when (old.status = 'confirmed')
          execute function check_holdings();
        create constraint trigger check_correction after update on shipment
          deferrable initially deferred for each row when (new.delivered < old.delivered)
          execute function check_holdings()
        """,
    ).ignorable(),
    db.step(
      "index_request_by_place",
      "create index concurrently if not exists request_by_place on request (place_id)",
    ),
    // A village may move to another town, and its requests go with it. It can't leave an overlap in
    // force behind, since check_overlaps only looks when a revision is filed. These two aren't of
    // db_rules, which would have all of the places take turns to file. So like check_holdings, they
    // only cover a race between serializable transactions.
    db.step(
      "check_village_move",
      """
        create function check_village_move() returns trigger language plpgsql as $$
        begin
          if old.town_id is null
            or not exists (select from place where id = new.town_id and town_id is null)
          then
            raise sqlstate '23R01' using constraint = 'only_villages_move_to_towns';
          end if;

          if exists (select from request where place_id = new.id and town_id <> new.town_id) then
            raise sqlstate '23R01' using constraint = 'village_takes_its_requests';
          end if;

          if exists (
            select from request
            join overlap on overlap.request_id = request.id and overlap.revision = request.revision
            where request.place_id = old.town_id and village_id = new.id)
          then
            raise sqlstate '23R01' using constraint = 'village_leaves_no_overlap';
          end if;

          return null;
        end $$;
        create constraint trigger check_village_move after update on place
          deferrable initially deferred for each row when (new.town_id is distinct from old.town_id)
          execute function check_village_move()
        """,
    ).ignorable(),
    db.step(
      "check_request_move",
      """
        create function check_request_move() returns trigger language plpgsql as $$
        begin
          if not exists (select from place where id = new.place_id and town_id = new.town_id) then
            raise sqlstate '23R01' using constraint = 'request_follows_its_village';
          end if;

          return null;
        end $$;
        create constraint trigger check_request_move after update on request
          deferrable initially deferred for each row when (new.town_id <> old.town_id)
          execute function check_request_move()
        """,
    ).ignorable(),
    db_rules.on_update(
      "request_moves_on_or_changes_town",
      "request",
      """
        new.revision = old.revision + case when new.town_id = old.town_id then 1 else 0 end
        and (new.disaster_id, new.place_id) = (old.disaster_id, old.place_id)
        """,
    ).ignorable(),
    db_rules.drop("request_only_moves_on").ignorable(),
    db_rules.drop("place_stays_in_its_town").ignorable(),
    // Once Postgres had seen that one pledge has most of the shipments, it would read the whole
    // table for each of the other pledges. This tells it to expect few, and so to use the index. It
    // takes effect when the table is next analyzed, but an empty one would then be planned for as
    // empty.
    db.step(
      "expect_few_shipments_per_pledge",
      """
        alter table shipment alter pledge_id set (n_distinct = -1);
        do $$ begin
          if exists (select from shipment) then analyze shipment; end if;
        end $$
        """,
    ).ignorable(),
    // The same goes for a request that has been revised so often that it has most of the lines or
    // the overlaps. Postgres would expect as many in each request's revision in force.
    db.step(
      "expect_few_lines_per_request",
      """
        alter table line alter request_id set (n_distinct = -1);
        do $$ begin
          if exists (select from line) then analyze line; end if;
        end $$
        """,
    ).ignorable(),
    db.step(
      "expect_few_overlaps_per_request",
      """
        alter table overlap alter request_id set (n_distinct = -1);
        do $$ begin
          if exists (select from overlap) then analyze overlap; end if;
        end $$
        """,
    ).ignorable(),
    // A review keeps the lines of the revision before it. Those that were filed without this column
    // count as having sent their own.
    db.step("mark_reviews", "alter table revision add is_review boolean not null default false")
      .ignorable(),
    // This goes with check_village_move, and an older build that's still serving wouldn't look.
    db.step(
      "check_village_is_in_no_list",
      """
        create function check_village_is_in_no_list() returns trigger language plpgsql as $$
        begin
          if exists (
            select from request
            cross join lateral (
              select max(number) as number from revision
              where request_id = request.id and not is_review) sent
            cross join generate_series(sent.number, request.revision - 1) since
            cross join lateral (
              select from overlap
              where (request_id, overlap.revision, village_id) = (request.id, since, new.id)
                and included > 0
              limit 1) taken_back
            where request.place_id = old.town_id)
          then
            raise sqlstate '23R01' using constraint = 'village_leaves_no_included_need';
          end if;

          return null;
        end $$;
        create constraint trigger check_village_is_in_no_list after update on place
          deferrable initially deferred for each row when (new.town_id <> old.town_id)
          execute function check_village_is_in_no_list()
        """,
    ).ignorable(),
  ]
}
