// A slow, plain model of the service, which calls none of its code. It keeps a list with an entry
// for each unit of need, and ticks them off one at a time.
import server/scenarios { Reply, move_clock }
import ./helpers {
  Figures, SentOverlap, ShownDoubt, ShownTown, agency, figures_for, make_place, overlaps_in,
  send_arrival, send_cancellation, send_delivery, send_move, send_pledge, send_request, send_review,
  send_revision, send_shipment, send_transfer, set_up_palo, shown_totals, shown_towns, with_server,
}

with scenarios

// ## The world

// They're made in this order, in an empty database.
type Site = palo | baras | cogon | tanauan | calogcog

table Storm | pledge_hours: Int {
  haiyan    | 72
  rai       | 24
}

fn Site.id(self) -> Int { Int(self) + 1 }
fn Storm.id(self) -> Int { Int(self) + 1 }

fn Site.is_town(self) -> Bool { self is :palo | :tanauan }

// A place in one of the disasters.
data Spot { storm: Storm, site: Site }

fn Spot.at(self, site: Site) -> Spot { Spot { storm: @storm, site } }

// The kit is small, so that amounts often tie.
type Goods = water | rice | kit | family_pack
const plain_goods: List<Goods> = [:water, :rice]

fn holds(goods: Goods, item: Goods) -> Int {
  match (goods, item) {
    (:family_pack, :water) => 20
    (:family_pack, :rice) => 6
    (:kit, :water) => 3
    (:kit, :rice) => 2
    else => if goods == item { 1 } else { 0 }
  }
}

fn set_up_world() {
  _ = set_up_palo()
  _ = make_place("Calogcog", make_place("Tanauan"))
  expect agency().post("/disasters", `{"name":"Rai","pledge_hours":24}`).status() == 201
  kit = `{"code":"kit","name":"Kit","unit":"kit","contents":`
    + `[{"item":"water","quantity":3},{"item":"rice","quantity":2}]}`
  expect agency().post("/items", kit).status() == 201
}

// ## What's needed

type Few = Int where 0 <= it <= 9

data Asked { water: Few = 0, rice: Few = 0, kits: Few = 0, packs: Few = 0 }

fn Asked.of(self, goods: Goods) -> Int {
  match goods {
    :water => @water * 3
    :rice => @rice
    :kit => @kits
    :family_pack => @packs / 3
  }
}

fn Asked.in_all(self, item: Goods) -> Int {
  Goods.all.sum(goods => @of(goods) * holds(goods, item))
}

// What a town has said of one village's need for a plain item.
data Spoken { included: Int = 0, separate: Int = 0 }

data Filed {
  id: Int,
  revision: Int,
  asked: Asked,
  spoken: Map<(Site, Goods), Spoken>,

  // The villages whose needs the town has ever said are part of this very list.
  asked_for: Set<Site> = Set(),
}

data Promise { id: Int, spot: Spot, goods: Goods, unshipped: Int, lapses_in_hours: Int }
data Load { id: Int, spot: Spot, goods: Goods, quantity: Int, arrived: Int? = none }

// A transfer is a load that comes from another place.
data Transfer { from: Spot, load: Load, is_cancelled: Bool = false }

data Model {
  towns: Map<Site, Site> =
    Map.of_pairs([(Site.baras, Site.palo), (:cogon, :palo), (:calogcog, :tanauan)]),
  filed: Map<Spot, Filed> = Map(),
  promises: List<Promise> = [],
  loads: List<Load> = [],
  transfers: List<Transfer> = [],
}

fn Model.town(self, site: Site) -> Site { @towns.get(site) else site }
fn Model.town_around(self, spot: Spot) -> Spot { spot.at(@town(spot.site)) }

fn Model.villages(self, town: Site) -> List<Site> {
  Site.all.filter(site => site != town and @town(site) == town)
}

// One unit of need. It's counted at one place, and may be met at either of two.
data Unit { counted_at: Site, or_at: Site }

fn Model.asks(self, spot: Spot, item: Goods) -> Int {
  (@filed.get(spot) else return 0).asked.in_all(item)
}

fn Model.spoken(self, village: Spot, item: Goods) -> Spoken {
  town = @filed.get(@town_around(village)) else return Spoken {}
  town.spoken.get((village.site, item)) else Spoken {}
}

fn Model.needs(self, town: Spot, item: Goods) -> List<Unit> {
  var units = List<Unit>(), at_town = @asks(town, item)
  for village in @villages(town.site) {
    included = @spoken(town.at(village), item).included
    for n in reverse 0..@asks(town.at(village), item) {
      units.push(Unit {
        counted_at: if n < included { town.site } else { village },
        or_at: village,
      })

      if n < included { at_town -= 1 }
    }
  }

  units + List.filled(at_town, Unit { counted_at: town.site, or_at: town.site })
}

type Counting = arrived | sent | promised

fn brought_by(loads: [Load], spot: Spot, item: Goods, counting: Counting) -> Int {
  loads.filter(load => load.spot == spot).sum(load => {
    holds(load.goods, item)
      * (load.arrived else if counting == :arrived { 0 } else { load.quantity })
  })
}

fn Model.live_transfers(self) -> List<Transfer> {
  @transfers.filter(transfer => not transfer.is_cancelled)
}

fn Model.transferred_loads(self) -> List<Load> { @live_transfers().map(transfer => transfer.load) }

fn Model.transferred_out(self, spot: Spot, item: Goods) -> Int {
  transfers = @live_transfers().filter(transfer => transfer.from == spot)
  transfers.sum(transfer => transfer.load.quantity * holds(transfer.load.goods, item))
}

fn Model.stock(self, spot: Spot, item: Goods, counting: Counting) -> Int {
  sent =
    brought_by(@loads + @transferred_loads(), spot, item, counting) - @transferred_out(spot, item)
  if counting != :promised { return sent }
  live = @promises.filter(each => each.spot == spot and each.lapses_in_hours > 0)
  sent + live.sum(each => each.unshipped * holds(each.goods, item))
}

fn Model.is_overdrawn(self) -> Bool {
  spots.any(spot => plain_goods.any(item => @stock(spot, item, :arrived) < 0))
}

// The units of need and of stock that are left once the villages have handed out their stock, and
// then the town.
data Left { units: List<Unit>, spare: List<Site> }

fn Model.left(self, town: Spot, item: Goods, counting: Counting) -> Left {
  var left = Left { units: @needs(town, item), spare: [] }
  for site in @villages(town.site) + [town.site] {
    for _ in 0..@stock(town.at(site), item, counting) {
      if left.units.find_where(unit => unit.counted_at == site or unit.or_at == site) is some(at) {
        _ = left.units.remove(at)
      } else {
        left.spare.push(site)
      }
    }
  }

  left
}

// The units that this place asks for and that its own stock doesn't meet.
fn Model.left_by_itself(self, spot: Spot, item: Goods, counting: Counting) -> List<Unit> {
  units = @needs(@town_around(spot), item).filter(unit => unit.or_at == spot.site)
  units.last_items(max(units.size - @stock(spot, item, counting), 0))
}

fn Model.can_receive(self, spot: Spot, item: Goods) -> Int {
  if not spot.site.is_town() { return @left_by_itself(spot, item, :sent).size }
  @left(spot, item, :sent).units.count(unit => unit.counted_at == spot.site)
}

// How many units of need would still be open in its town after this pledge.
fn Model.open_after(self, spot: Spot, goods: Goods, quantity: Int, item: Goods) -> Int {
  promise = Promise { id: 0, spot, goods, unshipped: quantity, lapses_in_hours: 1 }
  Model { ..self, promises: @promises + [promise] }.left(
    @town_around(spot),
    item,
    :promised,
  ).units.size
}

// Whether the last of so many would still meet a need for something in the line.
fn Model.has_use_for(self, spot: Spot, line: Goods, goods: Goods, quantity: Int) -> Bool {
  plain_goods.any(item => {
    holds(line, item) > 0
      and @open_after(spot, goods, quantity, item) < @open_after(spot, goods, quantity - 1, item)
  })
}

fn Model.doubt(self, village: Spot, item: Goods) -> ShownDoubt? {
  if not @filed.has(village) { return none }
  town = @town(village.site)

  // Each unit that the village asks for takes up one that the town spoke for, the separate first.
  var spoken = @spoken(village, item), unspoken = 0
  for _ in 0..@asks(village, item) {
    if spoken.separate > 0 {
      spoken.separate -= 1
    } else if spoken.included > 0 {
      spoken.included -= 1
    } else {
      unspoken += 1
    }
  }

  towns_own = @needs(village.at(town), item).count(unit => unit.or_at == town)
  (reason, at_stake) = if unspoken > 0 {
    ("undeclared", min(unspoken, towns_own))
  } else {
    ("outdated", spoken.included)
  }

  if at_stake == 0 { return none }
  ShownDoubt { village_id: village.site.id(), item: item.name, reason, at_stake }
}

// ## What people do

// Most of what happens is in one town, so that it piles up.
const spots: List<Spot> = [
  Spot { storm: :haiyan, site: :palo },
  Spot { storm: :haiyan, site: :baras },
  Spot { storm: :haiyan, site: :cogon },
  Spot { storm: :haiyan, site: :tanauan },
  Spot { storm: :haiyan, site: :calogcog },
  Spot { storm: :rai, site: :palo },
  Spot { storm: :rai, site: :baras },
  Spot { storm: :haiyan, site: :palo },
  Spot { storm: :haiyan, site: :baras },
  Spot { storm: :haiyan, site: :cogon },
]

// A part that's none is left out.
data Said { village: Few, goods: Goods, included: Few?, separate: Few? }
type Sayings = List<Said> where it.size <= 3

// It's mostly one of the town's own villages, and otherwise Baras, wherever that is.
fn Said.about(self, villages: [Site]) -> Site {
  if @village == 9 or villages.is_empty() { :baras } else { villages[@village % villages.size] }
}

// The first number of an `ask`, a `review`, a `pledge` or a `move` is its place in `spots`,
// and so are the first two of a `transfer`.
type Action =
  | ask(Few, Asked, Sayings)
  | review(Few, Sayings)
  | pledge(Few, line: Goods, goods: Goods, Few)
  | ship(Few, Few)
  | confirm(Few, Few)
  | withdraw(Few)
  | wait_40_hours
  | transfer(Few, Few, Goods, Few)
  | arrive(Few, Few)
  | cancel(Few)
  | move(Few, to_tanauan: Bool)

type Actions = List<Action> where it.size <= 16

fn as_sent(said: [Said], villages: [Site]) -> List<SentOverlap> {
  said.map(each => SentOverlap {
    village_id: each.about(villages).id(),
    item: each.goods.name,
    included: each.included.map(few => Int(few)),
    separate: each.separate.map(few => Int(few)),
  })
}

// Returns the request once the town has said this too, or none if that has to be refused.
fn Filed.after_saying(self, said: [Said], villages: [Site]) -> Filed? {
  if said.any(each => not villages.has(each.about(villages))) { return none }
  if Set.of(said.map(each => (each.about(villages), each.goods))).size < said.size { return none }

  var spoken = copy @spoken, asked_for = copy @asked_for
  for item in plain_goods {
    for village in villages {
      about = said.filter(each => each.about(villages) == village and holds(each.goods, item) > 0)
      if about.is_empty() { continue }
      included = about.filter_map(each => (try each.included) * holds(each.goods, item))
      separate = about.filter_map(each => (try each.separate) * holds(each.goods, item))
      edit now = spoken.get_or_insert((village, item), Spoken {})
      if not included.is_empty() { now.included = included.sum() }
      if not separate.is_empty() { now.separate = separate.sum() }
      if now.included > 0 { asked_for.add(village) }
    }

    included = villages.sum(village => spoken.get((village, item))?.included else 0)
    if included > @asked.in_all(item) { return none }
  }

  Filed { ..self, revision: @revision + 1, spoken, asked_for }
}

fn Filed.check_overlaps(self, reply: Reply) {
  spoken = @spoken.map(((village, item), parts) => SentOverlap {
    village_id: village.id(),
    item: item.name,
    included: parts.included,
    separate: parts.separate,
  })

  expect overlaps_in(reply) == spoken.sorted_by(each => (each.village_id, each.item[..]))
}

fn Model.ask(edit self, spot: Spot, asked: Asked, sayings: [Said]) {
  said = sayings.filter(_ => spot.site.is_town())
  villages = @villages(spot.site)
  lines = Goods.all.map(goods => (goods.name, asked.of(goods))).filter(line => line.1 > 0)
  earlier = @filed.get(spot)
  reply = if earlier is some(filed) {
    send_revision(agency(), filed.id, filed.revision, lines, as_sent(said, villages))
  } else {
    send_request(agency(), spot.site.id(), lines, as_sent(said, villages), spot.storm.id())
  }

  blank = Filed { id: 0, revision: earlier?.revision else 0, asked, spoken: Map() }
  next = blank.after_saying(said, villages)
  expect reply.status() == if next is none { 400 } else { 201 }
  if next is some(filed) {
    filed.check_overlaps(reply)
    @filed[spot] = Filed { ..filed, id: reply.int_at("id") }
  }
}

fn Model.review(edit self, town: Spot, said: [Said]) {
  filed = @filed.get(town) else return
  villages = @villages(town.site)
  reply = send_review(agency(), filed.id, filed.revision, as_sent(said, villages))
  says_nothing = said.any(each => each.included is none and each.separate is none)
  next = if says_nothing { none } else { filed.after_saying(said, villages) }
  expect reply.status() == if next is none { 400 } else { 201 }
  if next is some(reviewed) {
    @filed[town] = reviewed
    @filed[town].spoken.retain((_, spoken) => spoken != Spoken {})
    @filed[town].check_overlaps(reply)
  }
}

// Nothing changes but which town it's in.
fn Model.move(edit self, site: Site, town: Site) {
  reply = send_move(agency(), site.id(), town.id())
  is_spoken_of = @filed.any((_, filed) => filed.spoken.any((about, _) => about.0 == site))
  if site.is_town() {
    expect reply.status() == 400
  } else if town != @town(site) and is_spoken_of {
    expect reply.text_at("code") == "overlap_declared"
  } else if town != @town(site) and @filed.any((_, filed) => filed.asked_for.has(site)) {
    expect reply.status() == 409 and reply.text_at("code") == "revision_needed"
  } else {
    expect reply.status() == 200
    @towns[site] = town
  }
}

fn Model.pledge(edit self, spot: Spot, line: Goods, goods: Goods, quantity: Int) {
  filed = @filed.get(spot) else return
  reply = send_pledge(agency(), filed.id, line.name, quantity, goods.name)
  expect reply.status()
    == if filed.asked.of(line) == 0 {
      409
    } else if plain_goods.all(item => holds(line, item) * holds(goods, item) == 0) {
      400
    } else if @has_use_for(spot, line, goods, quantity) {
      201
    } else {
      409
    }

  if reply.status() == 201 {
    lapses_in_hours = spot.storm.pledge_hours
    @promises.push(Promise {
      id: reply.int_at("id"),
      spot,
      goods,
      unshipped: quantity,
      lapses_in_hours,
    })
  }
}

fn Model.ship(edit self, which: Size, quantity: Int) {
  if @promises.is_empty() { return }
  edit promise = @promises[which % @promises.size]
  reply = send_shipment(agency(), promise.id, quantity)
  is_allowed = promise.lapses_in_hours > 0 and quantity <= promise.unshipped
  expect reply.status() == if is_allowed { 201 } else { 409 }
  if is_allowed {
    promise.unshipped -= quantity
    @loads.push(Load { id: reply.int_at("id"), spot: promise.spot, goods: promise.goods, quantity })
  }
}

fn Model.transfer(edit self, from: Spot, to: Spot, goods: Goods, quantity: Int) {
  sender = @filed.get(from) else return
  destination = @filed.get(to) else return
  reply = send_transfer(agency(), sender.id, destination.id, quantity, goods.name)
  var transfer = Transfer { from, load: Load { id: 0, spot: to, goods, quantity } }
  is_last_one_needed = plain_goods.any(item => {
    holds(goods, item) > 0 and (quantity - 1) * holds(goods, item) < @can_receive(to, item)
  })

  if from == to or from.storm != to.storm {
    expect reply.status() == 400
  } else if (Model { ..self, transfers: @transfers + [transfer] }).is_overdrawn() {
    expect reply.text_at("code") == "more_than_held"
  } else if not is_last_one_needed {
    expect reply.text_at("code") == "more_than_needed"
  } else {
    expect reply.status() == 201
    transfer.load.id = reply.int_at("id")
    @transfers.push(transfer)
  }
}

// A confirmation or a cancellation stands unless it would leave a place with less than nothing.
fn Model.settle(edit self, take next: Model, reply: Reply) {
  if next.is_overdrawn() {
    expect reply.text_at("code") == "already_sent_on"
  } else {
    expect reply.status() == 200
    self = next
  }
}

fn Model.take_step(edit self, action: Action) {
  match action {
    :ask(spot, asked, said) => @ask(spots[spot], asked, said)
    :review(spot, said) => @review(@town_around(spots[spot]), said)
    :pledge(spot, line, goods, few) =>
      @pledge(spots[spot], line, goods, if goods == :water { few * 5 + 1 } else { few + 1 })
    :ship(which, few) => @ship(which, few + 1)
    :confirm(which, lost) => if not @loads.is_empty() {
      var next = copy self
      edit load = next.loads[which % @loads.size]
      arrived = max(load.quantity - lost / 3, 0)
      load.arrived = arrived
      reply = send_delivery(agency(), load.id, arrived)
      @settle(next, reply)
    }
    :transfer(from, to, goods, few) => @transfer(spots[from], spots[to], goods, few + 1)
    :arrive(which, lost) => if not @transfers.is_empty() {
      var next = copy self
      edit transfer = next.transfers[which % @transfers.size]
      arrived = max(transfer.load.quantity - lost / 3, 0)
      transfer.load.arrived = arrived
      reply = send_arrival(agency(), transfer.load.id, arrived)
      if transfer.is_cancelled { expect reply.status() == 409 } else { @settle(next, reply) }
    }
    :cancel(which) => if not @transfers.is_empty() {
      var next = copy self
      edit transfer = next.transfers[which % @transfers.size]
      transfer.is_cancelled = true
      reply = send_cancellation(agency(), transfer.load.id)
      @settle(next, reply)
    }
    :withdraw(which) => if not @promises.is_empty() {
      edit promise = @promises[which % @promises.size]
      expect agency().post("/pledges/{promise.id}/withdrawal", "").status() == 200
      promise.unshipped = 0
    }
    :move(spot, to_tanauan) => @move(spots[spot].site, if to_tanauan { :tanauan } else { :palo })
    :wait_40_hours => {
      move_clock(40h)
      for edit promise in @promises { promise.lapses_in_hours -= 40 }
    }
  }
}

// ## What's published

// The figures for these places together.
fn Model.figures(self, storm: Storm, sites: [Site], item: Goods) -> Figures {
  towns = Set.of(sites.map(site => Spot { storm, site: @town(site) })).keys()
  needs = towns.flat_map(town => @needs(town, item))
  [unmet, unsent, open] = Counting.all.map(counting => {
    towns.sum(town => @left(town, item, counting).units.count(unit => sites.has(unit.counted_at)))
  }) else panic("there are three")

  need = needs.count(unit => sites.has(unit.counted_at))
  waiting = sites.sum(site => {
    @left_by_itself(Spot { storm, site }, item, :arrived).count(unit => unit.counted_at != site)
  })

  Figures {
    item: item.name,
    requested: sites.sum(site => @asks(Spot { storm, site }, item)),
    overlap: needs.count(unit => unit.or_at != unit.counted_at and sites.has(unit.or_at)),
    need,
    delivered: need - unmet,
    unmet,
    in_transit: unmet - unsent,
    pledged: unsent - open,
    open,
    received: sites.sum(site => brought_by(@loads, Spot { storm, site }, item, :arrived)),
    surplus: towns.sum(town => @left(town, item, :arrived).spare.count(site => sites.has(site))),
    transferred_in: sites.sum(
      site => brought_by(@transferred_loads(), Spot { storm, site }, item, :arrived)
    ),
    transferred_out: sites.sum(site => @transferred_out(Spot { storm, site }, item)),
    waiting,
  }
}

fn Model.row(self, spot: Spot, item: Goods) -> Figures? {
  row = @figures(spot.storm, [spot.site], item)
  if row.requested + row.received + row.transferred_in == 0 { return none }
  open = @open_after(spot, item, 0, item)
  ends = if spot.site.is_town() { @villages(spot.site) } else { [spot.site] }
  Figures {
    ..row,
    can_pledge: open - @open_after(spot, item, open, item),
    can_receive: @can_receive(spot, item),
    is_doubtful: ends.any(village => @doubt(spot.at(village), item) is not none),
  }
}

fn Model.check_town(self, town: Spot, shown: ShownTown) {
  sites = [town.site] + @villages(town.site)
  filed = sites.filter(site => @filed.has(town.at(site)))
  expect shown.places.map(place => place.place_id) == filed.map(site => site.id())

  items = plain_goods.sorted_by(item => item.name)
  for at, site in filed {
    expect shown.places[at].needs == items.filter_map(item => @row(town.at(site), item))
  }

  for item in items {
    expect figures_for(shown.totals, item.name) == @figures(town.storm, sites, item)
  }

  expect shown.for_review == items.flat_map(item => {
    @villages(town.site).filter_map(village => @doubt(town.at(village), item))
  })
}

fn Model.check(self) {
  places = agency().get("/places")
  for site, town in @towns {
    expect places.int_at("items.{Int(site)}.town_id") == town.id()
  }

  for storm in Storm.all {
    shown = shown_towns(storm.id())
    towns = [Site.palo, :tanauan].filter(town => {
      @filed.any((spot, _) => spot.storm == storm and @town(spot.site) == town)
    })

    expect shown.size == towns.size
    for at, site in towns { @check_town(Spot { storm, site }, shown[at]) }

    // No move files a revision, or leaves a town's request with an overlap that isn't its own.
    for site in towns {
      filed = @filed.get(Spot { storm, site }) else continue
      request = agency().get("/requests/{filed.id}")
      expect request.int_at("revision") == filed.revision
      for overlap in overlaps_in(request) {
        expect @villages(site).any(village => village.id() == overlap.village_id)
      }
    }

    totals = shown_totals(storm.id())
    for item in plain_goods {
      total = figures_for(totals, item.name)
      expect total == @figures(storm, Site.all, item)

      // Transfers never make more goods.
      on_the_road_or_lost = @transferred_loads()
        .filter(load => load.spot.storm == storm)
        .sum(load => {
          (load.quantity - (load.arrived else 0)) * holds(load.goods, item)
        })

      expect total.received == total.delivered + total.surplus + on_the_road_or_lost
    }
  }
}

// Few random runs would get as far as a delivery, so each begins with goods on the way to every
// place in one town, and to one in the other town and in the other disaster.
const opening: List<Action> = [
  :ask(1, Asked { water: 3, kits: 4, packs: 3 }, []),
  :ask(2, Asked { rice: 2, kits: 5 }, []),
  :ask(0, Asked { water: 4, rice: 3, kits: 9, packs: 6 }, [
    Said { village: 0, goods: :family_pack, included: 1, separate: 0 },
    Said { village: 0, goods: :water, included: 5, separate: 9 },
    Said { village: 1, goods: :kit, included: 3, separate: 2 },
  ]),
  :ask(4, Asked { water: 5, kits: 2 }, []),
  :ask(6, Asked { water: 2, rice: 4, kits: 3 }, []),
  :pledge(1, :water, :kit, 8),
  :pledge(2, :kit, :kit, 3),
  :pledge(0, :kit, :family_pack, 1),
  :pledge(4, :kit, :water, 2),
  :pledge(6, :rice, :kit, 2),
  :ship(0, 5),
  :ship(1, 2),
  :ship(2, 0),
  :ship(3, 3),
  :ship(4, 0),
]

fn check_after_each(actions: [Action], before: [Action] = []) {
  with_server(() => {
    set_up_world()
    var model = Model {}
    for action in opening { model.take_step(action) }
    expect model.filed.size == 5 and model.loads.size == 5
    for action in before { model.take_step(action) }
    expect model.transfers.size == before.count(action => action is :transfer(_, _, _, _))
    model.check()
    for action in actions {
      model.take_step(action)
      model.check()
    }
  })
}

test "the advisory agrees with a list of every unit of need" (actions: Actions) {
  set_time_limit(5m)
  check_after_each(actions)
}

// A quick run of the tests only draws a few lists, so this one has each kind of step.
test "it agrees through deliveries, reviews, revisions and lapses" {
  check_after_each([
    :confirm(0, 0),
    :confirm(2, 0),
    :confirm(3, 3),
    :review(0, [Said { village: 0, goods: :kit, included: 9, separate: 5 }]),
    :review(0, [Said { village: 1, goods: :family_pack, included: 3, separate: 0 }]),
    :review(0, [Said { village: 1, goods: :rice, included: 0, separate: 0 }]),
    :ask(3, Asked { kits: 5 }, [Said { village: 0, goods: :water, included: 9, separate: 2 }]),
    :ask(5, Asked { rice: 9 }, [Said { village: 1, goods: :rice, included: 4, separate: 0 }]),
    :ask(1, Asked { rice: 4 }, []),
    :pledge(1, :rice, :water, 0),
    :pledge(1, :water, :water, 0),
    :pledge(3, :kit, :rice, 9),
    :pledge(3, :kit, :rice, 0),
    :wait_40_hours,
    :withdraw(1),
    :ask(0, Asked { water: 2 }, []),
    :wait_40_hours,
    :ship(0, 0),
    :ask(4, Asked {}, []),
  ])
}

// Every place in Palo then holds goods, and Cogon has sent on most of what a transfer brought it.
const goods_sent_on: List<Action> = [
  :confirm(0, 0),
  :confirm(2, 0),
  :confirm(3, 0),
  :transfer(1, 2, :kit, 1),
  :arrive(0, 0),
  :transfer(2, 4, :water, 4),
  :transfer(0, 1, :water, 8),
  :transfer(4, 0, :water, 1),
]

test "it agrees while goods are sent from place to place" (actions: Actions) {
  set_time_limit(5m)
  check_after_each(actions, before: goods_sent_on)
}

test "it agrees through transfers, their losses, corrections and cancellations" {
  actions: List<Action> = [
    :arrive(0, 3),
    :cancel(0),
    :transfer(0, 1, :family_pack, 0),
    :transfer(1, 6, :water, 0),
    :transfer(1, 4, :kit, 3),
    :transfer(1, 4, :kit, 1),
    :confirm(0, 9),
    :confirm(0, 6),
    :arrive(2, 6),
    :arrive(4, 0),
    :ask(1, Asked {}, []),
    :transfer(0, 1, :rice, 0),
    :transfer(1, 0, :water, 9),
    :wait_40_hours,
    :cancel(1),
    :arrive(1, 0),
    :cancel(0),
    :ask(0, Asked {}, []),
  ]

  check_after_each(actions, before: goods_sent_on)
}

// Baras has left for Tanauan with goods on the way to it and from it, and Calogcog for Palo.
const villages_swapped: List<Action> = goods_sent_on + [
  :ask(0, Asked { water: 4, rice: 3, kits: 9 }, []),
  :move(1, to_tanauan: true),
  :move(4, to_tanauan: false),
]

test "it agrees while villages are moved from town to town" (actions: Actions) {
  set_time_limit(5m)
  check_after_each(actions, before: villages_swapped)
}

test "it agrees through moves, their refusals, and the overlaps that they allow" {
  actions: List<Action> = [
    :move(0, to_tanauan: true),
    :review(0, [Said { village: 9, goods: :water, included: 1, separate: 0 }]),
    :ask(3, Asked { kits: 5 }, [Said { village: 0, goods: :kit, included: 4, separate: 2 }]),
    :move(1, to_tanauan: false),
    :move(1, to_tanauan: true),
    :arrive(2, 0),
    :ship(0, 1),
    :confirm(5, 0),
    :ask(5, Asked { rice: 9 }, [Said { village: 0, goods: :rice, included: 0, separate: 0 }]),
    :move(2, to_tanauan: true),
    :review(5, []),
    :move(2, to_tanauan: true),
    :move(4, to_tanauan: true),
    :review(3, [Said { village: 0, goods: :kit, included: 0, separate: 0 }]),
    :move(1, to_tanauan: false),
    :ask(3, Asked { kits: 1 }, []),
    :move(1, to_tanauan: false),
    :wait_40_hours,
    :wait_40_hours,
    :pledge(1, :water, :water, 0),
  ]

  check_after_each(actions, before: villages_swapped)
}

// Palo says something of Baras or of Cogon.
type Bit = Int where 0 <= it <= 1
data Remark { village: Bit, is_kit: Bool, included: Bit?, separate: Bit? }
type Remarks = List<Remark> where it.size <= 2

fn Remark.said(self) -> Said {
  goods: Goods = if @is_kit { :kit } else { :water }
  Said {
    village: @village,
    goods,
    included: @included.map(bit => Few(bit)),
    separate: @separate.map(bit => Few(bit)),
  }
}

data Turn { is_in_rai: Bool, sends_lines: Bool, remarks: Remarks, then_takes_back: Bool }
type Turns = List<Turn> where 1 <= it.size <= 6

test "a village may leave just when none of its need can be in its old town's lists" (
  turns: Turns,
) {
  set_time_limit(5m)
  with_server(() => {
    set_up_world()
    var model = Model {}
    asked = Asked { kits: 9 }
    for spot in [0, 5] { model.ask(spots[spot], asked, []) }
    for turn in turns {
      palo = spots[if turn.is_in_rai { 5 } else { 0 }]
      said = turn.remarks.map(remark => remark.said())
      if turn.sends_lines { model.ask(palo, asked, said) } else { model.review(palo, said) }
      if turn.then_takes_back {
        zeros = Said { village: 0, goods: :kit, included: 0, separate: 0 }
        for spot in [0, 5] { model.review(spots[spot], [zeros]) }
      }

      for town in [Site.tanauan, :palo] { model.move(:baras, town) }
    }
  })
}

type Reviews = List<Remarks> where 1 <= it.size <= 4

test "a review changes only the figures that it gives" (reviews: Reviews) {
  set_time_limit(5m)
  with_server(() => {
    set_up_world()
    var model = Model {}
    at_first = [Said { village: 0, goods: :kit, included: 2, separate: 3 }]
    model.ask(spots[0], Asked { kits: 9 }, at_first)
    for remarks in reviews { model.review(spots[0], remarks.map(remark => remark.said())) }
  })
}
