// The agency lists the items and the packs. Neither can change afterward, since that would change
// what has already been asked for and delivered.
import error
import json { Json }
import sql { Row }
import server/db { Tx }
import server/http { Created, SignedIn }
import server/row_ids { Id }
import server/verbs { Verbs }
import ./access { Agency, Bearer, Items }
import ./catalog { Catalog, Line }
import ./fields { Code, Name }

pub fn add_routes(edit router: http.Router<Bearer>) {
  router.query("GET /items", list_items)
  router.change("POST /items", add_item)
}

data Label is Row { code: Text, name: Text, unit: Text }
data Content is Row { code: Text, line: Line }

pub fn load_catalog(edit tx: Tx) -> Catalog {
  var contents = Map<Text, List<Line>>()
  for content in tx.all<Content>("select * from {access.contents()} order by code, item") {
    contents.get_or_insert(content.code, []).push(content.line)
  }

  labels = tx.all<Label>("select * from {access.items()}")
  Catalog { contents, units: Map.of(labels, label => (label.code, label.unit)) }
}

data Item is Json { code: Id<Items>, name: Text, unit: Text, contents: List<Line> }
Item is row_ids.Searchable { skip contents }
data ItemList is Json { items: List<Item> }

fn Label.with_contents(self, contents: [Line]) -> Item {
  Item { code: Id<Items>(@code), name: @name, unit: @unit, contents }
}

fn list_items(_: SignedIn<Bearer>, edit tx: Tx) -> ItemList {
  known = load_catalog(edit tx)
  labels = tx.all<Label>("select * from {access.items()} order by code")
  ItemList { items: labels.map(label => label.with_contents(known.contents[label.code])) }
}

type PerPack = Int where 1 <= it <= 100_000
data Part { item: Code, quantity: PerPack }
type Parts = List<Part> where 1 <= it.size <= 50

// It's a pack if it has contents.
data NewItem is Json { code: Code, name: Name, unit: Name, contents: Parts? }

fn add_item(agency: Agency, edit tx: Tx, new: NewItem) -> Created<Item> {
  contents = contents_of(new, load_catalog(edit tx))
  label = tx.execute_one<Label>("""
    insert into {access.items_for_agency(agency)} (code, name, unit)
    values ({new.code}, {new.name}, {new.unit})
    on conflict do nothing returning *
    """)
    else fail error.conflict("that code is already listed", code: "code_taken")

  rows = contents.map(line => Content { code: new.code, line })
  _ = tx.insert_all(access.contents_for_agency(agency), rows)
  Created(label.with_contents(contents))
}

fn contents_of(new: NewItem, known: Catalog) -> List<Line> {
  parts = new.contents else return [Line { item: new.code, quantity: 1 }]
  for at, part in parts {
    if not known.is_plain(part.item) {
      fail fields.invalid("contents[{at}].item", "isn't a plain item in the catalog")
    }
  }

  if not fields.are_distinct(parts.map(part => part.item)) {
    fail fields.invalid("contents", "has an item twice")
  }

  parts.map(part => Line { item: part.item, quantity: part.quantity })
}
