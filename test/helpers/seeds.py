"""Adds rows by SQL, where so many calls would take minutes. The database's rules still check them."""
import os
import subprocess
import time

from .servers import call, with_servers


def sql(text):
    """Runs the statements in one transaction, and returns the numbers that they print."""
    command = ["psql", "-XqAt1", "-v", "ON_ERROR_STOP=1", "-f-", os.environ["DATABASE_URL"]]
    done = subprocess.run(command, input=text, stdout=subprocess.PIPE, encoding="utf-8", check=True)
    return [int(word) for word in done.stdout.split()]


def copy(table, rows):
    lines = "".join("\t".join(map(str, row)) + "\n" for row in rows)
    return f"copy {table} from stdin;\n{lines}\\.\n"


def add_items(codes, packs, unit="piece"):
    """`packs` gives each pack's contents, of which it holds one each."""
    contents = {**{code: [code] for code in codes}, **packs}
    sql(
        copy("item (code, name, unit)", [(code, code, unit) for code in contents])
        + copy("content", [(code, part, 1) for code, parts in contents.items() for part in parts])
    )


def add_town(name, villages):
    """Returns the town's id and its villages'."""
    town = call("POST", "/places", {"name": name})["id"]
    return town, sql(f"insert into place (name, town_id) select generate_series(1, {villages}), {town} returning id")


def add_disaster(name, lists):
    """Each place in `lists` asks for its quantities. Returns the disaster's id, and each place's request's."""
    disaster = call("POST", "/disasters", {"name": name})["id"]
    ids = sql(f"""
        insert into request (disaster_id, place_id, town_id, revision)
        select {disaster}, id, coalesce(town_id, id), 1 from place where id = any(array{list(lists)})
        order by id returning id;
        insert into revision (request_id, number, author_id) select id, 1, 1 from request where disaster_id = {disaster};
        create temporary table asked (place_id bigint, item text, quantity bigint);
        {copy("asked", [(place, *line) for place, lines in lists.items() for line in lines.items()])}
        insert into line select id, 1, item, quantity from request join asked using (place_id)
        where disaster_id = {disaster}
    """)
    return disaster, dict(zip(sorted(lists), ids))


def sql_unchecked(tables, text):
    """For piles of rows, where checking the database's rules and foreign keys for each would take too long."""
    def triggers(verb):
        return "".join(f"alter table {table} {verb} trigger user;\n" for table in tables)

    return sql(f"""
        create temporary table foreign_key as
        select conrelid::regclass as owner, conname, pg_get_constraintdef(oid) as definition
        from pg_constraint where contype = 'f' and conrelid = any(array{tables}::regclass[]);
        select format('alter table %s drop constraint %I', owner, conname) from foreign_key \\gexec
        {triggers('disable')}{text};
        {triggers('enable')}
        select format('alter table %s add constraint %I %s not valid', owner, conname, replace(definition, 'NOT VALID', ''))
        from foreign_key \\gexec
    """)


def vacuum_and_analyze():
    quietly = ["psql", "-Xq", "-c", "set client_min_messages = error"]
    subprocess.run([*quietly, "-c", "vacuum analyze", os.environ["DATABASE_URL"]], check=True)


def rows_read(tables, scene):
    """Runs the scene on servers of its own, and returns how many rows of these tables Postgres went through."""
    def so_far():
        # A session may keep its counts to itself until it ends.
        others = "datname = current_database() and usename = current_user and pid <> pg_backend_pid()"
        while sql(f"select count(*) from pg_stat_activity where {others}") != [0]:
            time.sleep(0.05)
        return sum(sql(f"""
            select seq_tup_read from pg_stat_user_tables where relname = any(array{tables});
            select idx_tup_read from pg_stat_user_indexes where relname = any(array{tables})
        """))

    before = so_far()
    with_servers(scene)
    return so_far() - before
