// A slow, plain model of the service, which calls none of its code. It keeps a list with an entry
// for each unit of need, and ticks them off one at a time.
import server/scenarios { move_clock }
import ./helpers {
  SentOverlap, agency, figures_for, make_user, send_delivery, send_pledge, send_request,
  send_revision, send_shipment, set_up_palo, shown_town, total_of, with_server,
}

with scenarios

type Site = town | baras | cogon
type Goods = water | rice | family_pack
type Few = Int where 0 <= it <= 9

fn holds(goods: Goods, item: Goods) -> Int {
  match (goods, item) {
    (:family_pack, :water) => 20
    (:family_pack, :rice) => 6
    else => if goods == item { 1 } else { 0 }
  }
}

// The town's list also includes some packs for each village, on top of its own.
data Asked { packs: Few, water: Few, for_baras: Few, for_cogon: Few }

fn Asked.packs_at(self, site: Site) -> Int {
  @packs + if site == :town { @for_baras + @for_cogon } else { 0 }
}

fn Asked.liters(self) -> Int { @water * 7 }

data Promise { id: Int, site: Site, goods: Goods, unshipped: Int, lapses_in_hours: Int = 72 }
data Load { id: Int, site: Site, goods: Goods, quantity: Int, arrived: Int? = none }
data Filed { id: Int, revision: Int, asked: Asked }

data Model { filed: Map<Site, Filed> = Map(), promises: List<Promise> = [], loads: List<Load> = [] }

// One unit of need. It's counted at one place, and may be met at either of two.
data Unit { counted_at: Site, or_at: Site }

fn Model.asks(self, site: Site, item: Goods) -> Int {
  asked = (@filed.get(site) else return 0).asked
  asked.packs_at(site) * holds(:family_pack, item) + asked.liters() * holds(:water, item)
}

fn Model.needs(self, item: Goods) -> List<Unit> {
  var units = List<Unit>(), at_town = @asks(:town, item)
  for village in [Site.baras, :cogon] {
    town = @filed.get(:town)?.asked
    packs = (if village == :baras { town?.for_baras } else { town?.for_cogon }) else 0
    for n in reverse 0..@asks(village, item) {
      is_included = n < packs * holds(:family_pack, item)
      units.push(Unit { counted_at: if is_included { :town } else { village }, or_at: village })
      if is_included { at_town -= 1 }
    }
  }

  units + List.filled(at_town, Unit { counted_at: :town, or_at: :town })
}

type Counting = arrived | sent | promised

fn Model.stock(self, site: Site, item: Goods, counting: Counting) -> Int {
  sent = @loads.filter(load => load.site == site).sum(load => {
    holds(load.goods, item)
      * (load.arrived else if counting == :arrived { 0 } else { load.quantity })
  })

  live = @promises.filter(each => each.site == site and each.lapses_in_hours > 0)
  sent
    + if counting == :promised {
      live.sum(each => each.unshipped * holds(each.goods, item))
    } else {
      0
    }
}

// The units that are left once the villages have handed out their stock, and then the town.
fn Model.left(self, item: Goods, counting: Counting) -> List<Unit> {
  var units = @needs(item)
  for site in [Site.baras, :cogon, :town] {
    for _ in 0..@stock(site, item, counting) {
      at = units.find_where(unit => unit.counted_at == site or unit.or_at == site) else break
      _ = units.remove(at)
    }
  }

  units
}

// Whether the last of so many would still meet a need. The line is of the same goods.
fn Model.has_use_for(self, site: Site, goods: Goods, quantity: Int) -> Bool {
  [Goods.water, :rice].any(item => {
    left_after = [quantity - 1, quantity].map(unshipped => {
      promises = @promises + [Promise { id: 0, site, goods, unshipped }]
      Model { ..self, promises }.left(item, :promised).size
    })

    left_after[1] < left_after[0]
  })
}

type Action =
  | ask(Site, Asked)
  | pledge(Site, is_packs: Bool, Few)
  | ship(Few, Few)
  | confirm(Few, Few)
  | withdraw(Few)
  | wait_40_hours

type Actions = List<Action> where it.size <= 16

fn Model.ask(edit self, site: Site, asked: Asked) {
  lines = [("family_pack"[..], asked.packs_at(site)), ("water"[..], asked.liters())].filter(
    line => line.1 > 0
  )
  var overlaps = List<SentOverlap>()
  if site == :town {
    overlaps = [(Site.baras, asked.for_baras), (Site.cogon, asked.for_cogon)].map(
      ((village, included)) => {
        SentOverlap { village_id: village.id(), item: "family_pack", included }
      }
    )
  }

  reply = if @filed.get(site) is some(filed) {
    send_revision(agency(), filed.id, filed.revision, lines, overlaps)
  } else {
    send_request(agency(), site.id(), lines, overlaps)
  }

  @filed[site] = Filed { id: reply.int_at("id"), revision: reply.int_at("revision"), asked }
}

// The places are made in this order, in an empty database.
fn Site.id(self) -> Int { Int(self) + 1 }

fn Model.pledge(edit self, site: Site, goods: Goods, quantity: Int) {
  filed = @filed.get(site) else return
  has_line = (if goods == :water { filed.asked.liters() } else { filed.asked.packs_at(site) }) > 0
  reply = send_pledge(agency(), filed.id, goods.name, quantity)
  expect reply.status() == if has_line and @has_use_for(site, goods, quantity) { 201 } else { 409 }
  if reply.status() == 201 {
    @promises.push(Promise { id: reply.int_at("id"), site, goods, unshipped: quantity })
  }
}

fn Model.ship(edit self, which: Size, quantity: Int) {
  if @promises.is_empty() { return }
  edit promise = @promises[which % @promises.size]
  reply = send_shipment(agency(), promise.id, quantity)
  is_allowed = promise.lapses_in_hours > 0 and quantity <= promise.unshipped
  expect reply.status() == if is_allowed { 201 } else { 409 }
  if is_allowed {
    promise.unshipped -= quantity
    @loads.push(Load { id: reply.int_at("id"), site: promise.site, goods: promise.goods, quantity })
  }
}

fn Model.take_step(edit self, action: Action) {
  match action {
    :ask(site, asked) => @ask(site, asked)
    :pledge(site, true, few) => @pledge(site, :family_pack, few + 1)
    :pledge(site, false, few) => @pledge(site, :water, few * 9 + 1)
    :ship(which, few) => @ship(which, few + 1)
    :confirm(which, lost) => if not @loads.is_empty() {
      edit load = @loads[which % @loads.size]
      arrived = max(load.quantity - lost / 3, 0)
      expect send_delivery(agency(), load.id, arrived).status() == 200
      load.arrived = arrived
    }
    :withdraw(which) => if not @promises.is_empty() {
      edit promise = @promises[which % @promises.size]
      expect agency().post("/pledges/{promise.id}/withdrawal", "").status() == 200
      promise.unshipped = 0
    }
    :wait_40_hours => {
      move_clock(40h)
      for edit promise in @promises { promise.lapses_in_hours -= 40 }
    }
  }
}

fn Model.check(self) {
  shown = shown_town()
  for item in [Goods.water, :rice] {
    needs = @needs(item)
    (unmet, unsent, open) = (@left(item, :arrived), @left(item, :sent), @left(item, :promised))
    for site, _ in @filed {
      place = shown.places.first_where(each => each.place_id == site.id()) else panic("it's shown")
      row = figures_for(place.needs, item.name)
      expect [row.need, row.unmet, row.pledged + row.open, row.open]
        == [needs, unmet, unsent, open].map(units => units.count(unit => unit.counted_at == site))
      expect row.received == @stock(site, item, :arrived)
    }

    for total in [figures_for(shown.totals, item.name), total_of(item.name)] {
      expect [total.need, total.unmet, total.open] == [needs.size, unmet.size, open.size]
      expect total.delivered + total.surplus == Site.all.sum(site => @stock(site, item, :arrived))
    }
  }
}

// Few random runs would get as far as a delivery, so each begins with goods on the way to every
// place.
const opening: List<Action> = [
  :ask(:baras, Asked { packs: 4, water: 3, for_baras: 0, for_cogon: 0 }),
  :ask(:cogon, Asked { packs: 3, water: 0, for_baras: 0, for_cogon: 0 }),
  :ask(:town, Asked { packs: 2, water: 1, for_baras: 3, for_cogon: 2 }),
  :pledge(:baras, true, 2),
  :pledge(:cogon, true, 1),
  :pledge(:town, true, 2),
  :ship(0, 1),
  :ship(1, 1),
  :ship(2, 1),
]

test "the advisory agrees with a list of every unit of need" (actions: Actions) {
  set_time_limit(5m)
  with_server(() => {
    _ = set_up_palo()
    var model = Model {}
    for action in opening { model.take_step(action) }
    model.check()
    for action in actions {
      model.take_step(action)
      model.check()
    }
  })
}
