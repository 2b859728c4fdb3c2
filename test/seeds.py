"""Adds rows by SQL, where so many calls would take minutes. The database's rules still check them."""
import os
import subprocess

from full_size import call


def sql(text):
    """Runs the statements in one transaction, and returns the numbers that they print."""
    command = ["psql", "-XqAt1", "-v", "ON_ERROR_STOP=1", "-f-", os.environ["DATABASE_URL"]]
    done = subprocess.run(command, input=text, stdout=subprocess.PIPE, encoding="utf-8", check=True)
    return [int(word) for word in done.stdout.split()]


def copy(table, rows):
    lines = "".join("\t".join(map(str, row)) + "\n" for row in rows)
    return f"copy {table} from stdin;\n{lines}\\.\n"


def add_items(codes, packs, unit="piece"):
    """`packs` gives each pack's contents, of which it holds one each."""
    contents = {**{code: [code] for code in codes}, **packs}
    sql(
        copy("item (code, name, unit)", [(code, code, unit) for code in contents])
        + copy("content", [(code, part, 1) for code, parts in contents.items() for part in parts])
    )


def add_town(name, villages):
    """Returns the town's id and its villages'."""
    town = call("POST", "/places", {"name": name})["id"]
    return town, sql(f"insert into place (name, town_id) select generate_series(1, {villages}), {town} returning id")


def add_disaster(name, lists):
    """Each place in `lists` asks for its quantities. Returns the disaster's id, and each place's request's."""
    disaster = call("POST", "/disasters", {"name": name})["id"]
    ids = sql(f"""
        insert into request (disaster_id, place_id, town_id, revision)
        select {disaster}, id, coalesce(town_id, id), 1 from place where id = any(array{list(lists)})
        order by id returning id;
        insert into revision (request_id, number, author_id) select id, 1, 1 from request where disaster_id = {disaster};
        create temporary table asked (place_id bigint, item text, quantity bigint);
        {copy("asked", [(place, *line) for place, lines in lists.items() for line in lines.items()])}
        insert into line select id, 1, item, quantity from request join asked using (place_id)
        where disaster_id = {disaster}
    """)
    return disaster, dict(zip(sorted(lists), ids))


def sql_unchecked(tables, text):
    """For piles of rows, where checking the database's rules for each would take too long."""
    def triggers(verb):
        return "".join(f"alter table {table} {verb} trigger user;\n" for table in tables)

    return sql(f"{triggers('disable')}{text};\n{triggers('enable')}")
