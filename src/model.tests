// A slow, plain model of the service, which calls none of its code. It keeps a list with an entry
// for each unit of need, and ticks them off one at a time.
import server/scenarios { Reply, move_clock }
import ./helpers {
  Figures, SentOverlap, ShownDoubt, ShownTown, agency, figures_for, make_place, overlaps_in,
  send_arrival, send_cancellation, send_delivery, send_move, send_pledge, send_request, send_review,
  send_revision, send_shipment, send_transfer, set_up_palo, shown_totals, shown_towns, with_server,
}

with scenarios

// ## The world

// They're made in this order, in an empty database.
type Site = palo | baras | cogon | tanauan | calogcog

table Storm | pledge_hours: Int {
  haiyan    | 72
  rai       | 24
}

fn Site.id(self) -> Int { Int(self) + 1 }
fn Storm.id(self) -> Int { Int(self) + 1 }

fn Site.is_town(self) -> Bool { self is :palo | :tanauan }

// A place in one of the disasters.
data Spot { storm: Storm, site: Site }

fn Spot.at(self, site: Site) -> Spot { Spot { storm: @storm, site } }

const palo = Spot { storm: :haiyan, site: :palo }
const baras = Spot { storm: :haiyan, site: :baras }
const cogon = Spot { storm: :haiyan, site: :cogon }
const tanauan = Spot { storm: :haiyan, site: :tanauan }
const calogcog = Spot { storm: :haiyan, site: :calogcog }
const palo_in_rai = Spot { storm: :rai, site: :palo }
const baras_in_rai = Spot { storm: :rai, site: :baras }

// No run does anything anywhere else.
const spots: List<Spot> = [palo, baras, cogon, tanauan, calogcog, palo_in_rai, baras_in_rai]

// The kit is small, so that amounts often tie.
type Goods = water | rice | kit | family_pack
const plain_goods: List<Goods> = [:water, :rice]

fn holds(goods: Goods, item: Goods) -> Int {
  match (goods, item) {
    (:family_pack, :water) => 20
    (:family_pack, :rice) => 6
    (:kit, :water) => 3
    (:kit, :rice) => 2
    else => if goods == item { 1 } else { 0 }
  }
}

fn set_up_world() {
  _ = set_up_palo()
  _ = make_place("Calogcog", make_place("Tanauan"))
  expect agency().post("/disasters", `{"name":"Rai","pledge_hours":24}`).status() == 201
  kit = `{"code":"kit","name":"Kit","unit":"kit","contents":`
    + `[{"item":"water","quantity":3},{"item":"rice","quantity":2}]}`
  expect agency().post("/items", kit).status() == 201
}

// ## What's needed

data Asked { water: Int = 0, rice: Int = 0, kits: Int = 0, packs: Int = 0 }

fn Asked.of(self, goods: Goods) -> Int {
  match goods {
    :water => @water
    :rice => @rice
    :kit => @kits
    :family_pack => @packs
  }
}

fn Asked.in_all(self, item: Goods) -> Int {
  Goods.all.sum(goods => @of(goods) * holds(goods, item))
}

// What a town has said of one village's need for a plain item.
data Spoken { included: Int = 0, separate: Int = 0 }

data Filed {
  id: Int,
  revision: Int,
  asked: Asked,
  spoken: Map<(Site, Goods), Spoken>,

  // The villages whose needs the town has ever said are part of this very list.
  asked_for: Set<Site> = Set(),
}

data Promise { id: Int, spot: Spot, goods: Goods, unshipped: Int, lapses_in_hours: Int }
data Load { id: Int, spot: Spot, goods: Goods, quantity: Int, arrived: Int? = none }

// A transfer is a load that comes from another place.
data Transfer { from: Spot, load: Load, is_cancelled: Bool = false }

data Model {
  towns: Map<Site, Site> =
    Map.of_pairs([(Site.baras, Site.palo), (:cogon, :palo), (:calogcog, :tanauan)]),
  filed: Map<Spot, Filed> = Map(),
  promises: List<Promise> = [],
  loads: List<Load> = [],
  transfers: List<Transfer> = [],
}

fn Model.town(self, site: Site) -> Site { @towns.get(site) else site }
fn Model.town_around(self, spot: Spot) -> Spot { spot.at(@town(spot.site)) }

fn Model.villages(self, town: Site) -> List<Site> {
  Site.all.filter(site => site != town and @town(site) == town)
}

// One unit of need. It's counted at one place, and may be met at either of two.
data Unit { counted_at: Site, or_at: Site }

fn Model.asks(self, spot: Spot, item: Goods) -> Int {
  (@filed.get(spot) else return 0).asked.in_all(item)
}

fn Model.spoken(self, village: Spot, item: Goods) -> Spoken {
  town = @filed.get(@town_around(village)) else return Spoken {}
  town.spoken.get((village.site, item)) else Spoken {}
}

fn Model.needs(self, town: Spot, item: Goods) -> List<Unit> {
  var units = List<Unit>(), at_town = @asks(town, item)
  for village in @villages(town.site) {
    included = @spoken(town.at(village), item).included
    for n in reverse 0..@asks(town.at(village), item) {
      units.push(Unit {
        counted_at: if n < included { town.site } else { village },
        or_at: village,
      })

      if n < included { at_town -= 1 }
    }
  }

  units + List.filled(at_town, Unit { counted_at: town.site, or_at: town.site })
}

type Counting = arrived | sent | promised

fn brought_by(loads: [Load], spot: Spot, item: Goods, counting: Counting) -> Int {
  loads.filter(load => load.spot == spot).sum(load => {
    holds(load.goods, item)
      * (load.arrived else if counting == :arrived { 0 } else { load.quantity })
  })
}

fn Model.live_transfers(self) -> List<Transfer> {
  @transfers.filter(transfer => not transfer.is_cancelled)
}

fn Model.transferred_loads(self) -> List<Load> { @live_transfers().map(transfer => transfer.load) }

fn Model.transferred_out(self, spot: Spot, item: Goods) -> Int {
  transfers = @live_transfers().filter(transfer => transfer.from == spot)
  transfers.sum(transfer => transfer.load.quantity * holds(transfer.load.goods, item))
}

fn Model.stock(self, spot: Spot, item: Goods, counting: Counting) -> Int {
  sent =
    brought_by(@loads + @transferred_loads(), spot, item, counting) - @transferred_out(spot, item)
  if counting != :promised { return sent }
  live = @promises.filter(each => each.spot == spot and each.lapses_in_hours > 0)
  sent + live.sum(each => each.unshipped * holds(each.goods, item))
}

fn Model.is_overdrawn(self) -> Bool {
  spots.any(spot => plain_goods.any(item => @stock(spot, item, :arrived) < 0))
}

// The units of need and of stock that are left once the villages have handed out their stock, and
// then the town.
data Left { units: List<Unit>, spare: List<Site> }

fn Model.left(self, town: Spot, item: Goods, counting: Counting) -> Left {
  var left = Left { units: @needs(town, item), spare: [] }
  for site in @villages(town.site) + [town.site] {
    for _ in 0..@stock(town.at(site), item, counting) {
      if left.units.find_where(unit => unit.counted_at == site or unit.or_at == site) is some(at) {
        _ = left.units.remove(at)
      } else {
        left.spare.push(site)
      }
    }
  }

  left
}

// The units that this place asks for and that its own stock doesn't meet.
fn Model.left_by_itself(self, spot: Spot, item: Goods, counting: Counting) -> List<Unit> {
  units = @needs(@town_around(spot), item).filter(unit => unit.or_at == spot.site)
  units.last_items(max(units.size - @stock(spot, item, counting), 0))
}

fn Model.can_receive(self, spot: Spot, item: Goods) -> Int {
  if not spot.site.is_town() { return @left_by_itself(spot, item, :sent).size }
  @left(spot, item, :sent).units.count(unit => unit.counted_at == spot.site)
}

// How many units of need would still be open in its town after this pledge.
fn Model.open_after(self, spot: Spot, goods: Goods, quantity: Int, item: Goods) -> Int {
  promise = Promise { id: 0, spot, goods, unshipped: quantity, lapses_in_hours: 1 }
  Model { ..self, promises: @promises + [promise] }.left(
    @town_around(spot),
    item,
    :promised,
  ).units.size
}

// Whether the last of so many would still meet a need for something in the line.
fn Model.has_use_for(self, spot: Spot, line: Goods, goods: Goods, quantity: Int) -> Bool {
  plain_goods.any(item => {
    holds(line, item) > 0
      and @open_after(spot, goods, quantity, item) < @open_after(spot, goods, quantity - 1, item)
  })
}

fn Model.doubt(self, village: Spot, item: Goods) -> ShownDoubt? {
  if not @filed.has(village) { return none }
  town = @town(village.site)

  // Each unit that the village asks for takes up one that the town spoke for, the separate first.
  var spoken = @spoken(village, item), unspoken = 0
  for _ in 0..@asks(village, item) {
    if spoken.separate > 0 {
      spoken.separate -= 1
    } else if spoken.included > 0 {
      spoken.included -= 1
    } else {
      unspoken += 1
    }
  }

  towns_own = @needs(village.at(town), item).count(unit => unit.or_at == town)
  (reason, at_stake) = if unspoken > 0 {
    ("undeclared", min(unspoken, towns_own))
  } else {
    ("outdated", spoken.included)
  }

  if at_stake == 0 { return none }
  ShownDoubt { village_id: village.site.id(), item: item.name, reason, at_stake }
}

// ## What people do

// One entry that a town sends. A part that's none is left out.
data Said { village: Site, goods: Goods, included: Int?, separate: Int? }

fn as_sent(said: [Said]) -> List<SentOverlap> {
  said.map(each => SentOverlap {
    village_id: each.village.id(),
    item: each.goods.name,
    included: each.included,
    separate: each.separate,
  })
}

// Returns the request once the town has said this too, or none if that has to be refused.
fn Filed.after_saying(self, said: [Said], villages: [Site]) -> Filed? {
  if said.any(each => not villages.has(each.village)) { return none }
  if Set.of(said.map(each => (each.village, each.goods))).size < said.size { return none }

  var spoken = copy @spoken, asked_for = copy @asked_for
  for item in plain_goods {
    for village in villages {
      about = said.filter(each => each.village == village and holds(each.goods, item) > 0)
      if about.is_empty() { continue }
      included = about.filter_map(each => (try each.included) * holds(each.goods, item))
      separate = about.filter_map(each => (try each.separate) * holds(each.goods, item))
      edit now = spoken.get_or_insert((village, item), Spoken {})
      if not included.is_empty() { now.included = included.sum() }
      if not separate.is_empty() { now.separate = separate.sum() }
      if now.included > 0 { asked_for.add(village) }
    }

    included = villages.sum(village => spoken.get((village, item))?.included else 0)
    if included > @asked.in_all(item) { return none }
  }

  Filed { ..self, revision: @revision + 1, spoken, asked_for }
}

fn Filed.check_overlaps(self, reply: Reply) {
  spoken = @spoken.map(((village, item), parts) => SentOverlap {
    village_id: village.id(),
    item: item.name,
    included: parts.included,
    separate: parts.separate,
  })

  expect overlaps_in(reply) == spoken.sorted_by(each => (each.village_id, each.item[..]))
}

fn Model.ask(edit self, spot: Spot, asked: Asked, said: [Said]) {
  lines = Goods.all.map(goods => (goods.name, asked.of(goods))).filter(line => line.1 > 0)
  earlier = @filed.get(spot)
  reply = if earlier is some(filed) {
    send_revision(agency(), filed.id, filed.revision, lines, as_sent(said))
  } else {
    send_request(agency(), spot.site.id(), lines, as_sent(said), spot.storm.id())
  }

  blank = Filed { id: 0, revision: earlier?.revision else 0, asked, spoken: Map() }
  next = blank.after_saying(said, @villages(spot.site))
  expect reply.status() == if next is none { 400 } else { 201 }
  if next is some(filed) {
    filed.check_overlaps(reply)
    @filed[spot] = Filed { ..filed, id: reply.int_at("id") }
  }
}

fn Model.review(edit self, town: Spot, said: [Said]) {
  filed = @filed.get(town) else return
  reply = send_review(agency(), filed.id, filed.revision, as_sent(said))
  says_nothing = said.any(each => each.included is none and each.separate is none)
  next = if says_nothing { none } else { filed.after_saying(said, @villages(town.site)) }
  expect reply.status() == if next is none { 400 } else { 201 }
  if next is some(reviewed) {
    @filed[town] = reviewed
    @filed[town].spoken.retain((_, spoken) => spoken != Spoken {})
    @filed[town].check_overlaps(reply)
  }
}

// Nothing changes but which town it's in.
fn Model.move(edit self, site: Site, town: Site) {
  reply = send_move(agency(), site.id(), town.id())
  is_spoken_of = @filed.any((_, filed) => filed.spoken.any((about, _) => about.0 == site))
  if site.is_town() {
    expect reply.status() == 400
  } else if town != @town(site) and is_spoken_of {
    expect reply.text_at("code") == "overlap_declared"
  } else if town != @town(site) and @filed.any((_, filed) => filed.asked_for.has(site)) {
    expect reply.status() == 409 and reply.text_at("code") == "revision_needed"
  } else {
    expect reply.status() == 200
    @towns[site] = town
  }
}

fn Model.pledge(edit self, spot: Spot, line: Goods, goods: Goods, quantity: Int) {
  filed = @filed.get(spot) else return
  reply = send_pledge(agency(), filed.id, line.name, quantity, goods.name)
  expect reply.status()
    == if filed.asked.of(line) == 0 {
      409
    } else if plain_goods.all(item => holds(line, item) * holds(goods, item) == 0) {
      400
    } else if @has_use_for(spot, line, goods, quantity) {
      201
    } else {
      409
    }

  if reply.status() == 201 {
    lapses_in_hours = spot.storm.pledge_hours
    @promises.push(Promise {
      id: reply.int_at("id"),
      spot,
      goods,
      unshipped: quantity,
      lapses_in_hours,
    })
  }
}

fn Model.withdraw(edit self, which: Size) {
  edit promise = @promises[which]
  expect agency().post("/pledges/{promise.id}/withdrawal", "").status() == 200
  promise.unshipped = 0
}

fn Model.wait_40_hours(edit self) {
  move_clock(40h)
  for edit promise in @promises { promise.lapses_in_hours -= 40 }
}

fn Model.ship(edit self, which: Size, quantity: Int) {
  edit promise = @promises[which]
  reply = send_shipment(agency(), promise.id, quantity)
  is_allowed = promise.lapses_in_hours > 0 and quantity <= promise.unshipped
  expect reply.status() == if is_allowed { 201 } else { 409 }
  if is_allowed {
    promise.unshipped -= quantity
    @loads.push(Load { id: reply.int_at("id"), spot: promise.spot, goods: promise.goods, quantity })
  }
}

fn Model.transfer(edit self, from: Spot, to: Spot, goods: Goods, quantity: Int) {
  sender = @filed.get(from) else return
  destination = @filed.get(to) else return
  reply = send_transfer(agency(), sender.id, destination.id, quantity, goods.name)
  var transfer = Transfer { from, load: Load { id: 0, spot: to, goods, quantity } }
  is_last_one_needed = plain_goods.any(item => {
    holds(goods, item) > 0 and (quantity - 1) * holds(goods, item) < @can_receive(to, item)
  })

  if from == to or from.storm != to.storm {
    expect reply.status() == 400
  } else if (Model { ..self, transfers: @transfers + [transfer] }).is_overdrawn() {
    expect reply.text_at("code") == "more_than_held"
  } else if not is_last_one_needed {
    expect reply.text_at("code") == "more_than_needed"
  } else {
    expect reply.status() == 201
    transfer.load.id = reply.int_at("id")
    @transfers.push(transfer)
  }
}

// A confirmation or a cancellation stands unless it would leave a place with less than nothing.
fn Model.settle(edit self, take next: Model, reply: Reply) {
  if next.is_overdrawn() {
    expect reply.text_at("code") == "already_sent_on"
  } else {
    expect reply.status() == 200
    self = next
  }
}

fn Model.confirm_shipment(edit self, which: Size, arrived: Int) {
  var next = copy self
  next.loads[which].arrived = arrived
  @settle(next, send_delivery(agency(), @loads[which].id, arrived))
}

fn Model.confirm_transfer(edit self, which: Size, arrived: Int) {
  var next = copy self
  next.transfers[which].load.arrived = arrived
  reply = send_arrival(agency(), @transfers[which].load.id, arrived)
  if @transfers[which].is_cancelled { expect reply.status() == 409 } else { @settle(next, reply) }
}

fn Model.cancel(edit self, which: Size) {
  var next = copy self
  next.transfers[which].is_cancelled = true
  @settle(next, send_cancellation(agency(), @transfers[which].load.id))
}

// ## What's published

// The figures for these places together.
fn Model.figures(self, storm: Storm, sites: [Site], item: Goods) -> Figures {
  towns = Set.of(sites.map(site => Spot { storm, site: @town(site) })).keys()
  needs = towns.flat_map(town => @needs(town, item))
  [unmet, unsent, open] = Counting.all.map(counting => {
    towns.sum(town => @left(town, item, counting).units.count(unit => sites.has(unit.counted_at)))
  }) else panic("there are three")

  need = needs.count(unit => sites.has(unit.counted_at))
  waiting = sites.sum(site => {
    @left_by_itself(Spot { storm, site }, item, :arrived).count(unit => unit.counted_at != site)
  })

  Figures {
    item: item.name,
    requested: sites.sum(site => @asks(Spot { storm, site }, item)),
    overlap: needs.count(unit => unit.or_at != unit.counted_at and sites.has(unit.or_at)),
    need,
    delivered: need - unmet,
    unmet,
    in_transit: unmet - unsent,
    pledged: unsent - open,
    open,
    received: sites.sum(site => brought_by(@loads, Spot { storm, site }, item, :arrived)),
    surplus: towns.sum(town => @left(town, item, :arrived).spare.count(site => sites.has(site))),
    transferred_in: sites.sum(
      site => brought_by(@transferred_loads(), Spot { storm, site }, item, :arrived)
    ),
    transferred_out: sites.sum(site => @transferred_out(Spot { storm, site }, item)),
    waiting,
  }
}

fn Model.row(self, spot: Spot, item: Goods) -> Figures? {
  row = @figures(spot.storm, [spot.site], item)
  if row.requested + row.received + row.transferred_in == 0 { return none }
  open = @open_after(spot, item, 0, item)
  ends = if spot.site.is_town() { @villages(spot.site) } else { [spot.site] }
  Figures {
    ..row,
    can_pledge: open - @open_after(spot, item, open, item),
    can_receive: @can_receive(spot, item),
    is_doubtful: ends.any(village => @doubt(spot.at(village), item) is not none),
  }
}

fn Model.check_town(self, town: Spot, shown: ShownTown) {
  sites = [town.site] + @villages(town.site)
  filed = sites.filter(site => @filed.has(town.at(site)))
  expect shown.places.map(place => place.place_id) == filed.map(site => site.id())

  items = plain_goods.sorted_by(item => item.name)
  for at, site in filed {
    expect shown.places[at].needs == items.filter_map(item => @row(town.at(site), item))
  }

  for item in items {
    expect figures_for(shown.totals, item.name) == @figures(town.storm, sites, item)
  }

  expect shown.for_review == items.flat_map(item => {
    @villages(town.site).filter_map(village => @doubt(town.at(village), item))
  })
}

fn Model.check(self) {
  places = agency().get("/places")
  for site, town in @towns {
    expect places.int_at("items.{Int(site)}.town_id") == town.id()
  }

  for storm in Storm.all {
    shown = shown_towns(storm.id())
    towns = [Site.palo, :tanauan].filter(town => {
      @filed.any((spot, _) => spot.storm == storm and @town(spot.site) == town)
    })

    expect shown.size == towns.size
    for at, site in towns { @check_town(Spot { storm, site }, shown[at]) }

    // No move files a revision, or leaves a town's request with an overlap that isn't its own.
    for site in towns {
      filed = @filed.get(Spot { storm, site }) else continue
      request = agency().get("/requests/{filed.id}")
      expect request.int_at("revision") == filed.revision
      for overlap in overlaps_in(request) {
        expect @villages(site).any(village => village.id() == overlap.village_id)
      }
    }

    totals = shown_totals(storm.id())
    for item in plain_goods {
      total = figures_for(totals, item.name)
      expect total == @figures(storm, Site.all, item)

      // Transfers never make more goods.
      on_the_road_or_lost = @transferred_loads()
        .filter(load => load.spot.storm == storm)
        .sum(load => {
          (load.quantity - (load.arrived else 0)) * holds(load.goods, item)
        })

      expect total.received == total.delivered + total.surplus + on_the_road_or_lost
    }
  }
}

// ## Written runs

// Each number is the quantity that's sent to the server. A step about a pledge, a shipment or a
// transfer means the latest one to that place, or between those two.
type Step =
  | ask(Spot, Asked, List<Said>)
  | review(Spot, List<Said>)
  | pledge(Int, Goods, to: Spot, line: Goods)
  | withdraw_pledge(to: Spot)
  | ship(Int, to: Spot)
  | confirm_shipment(Int, to: Spot)
  | transfer(Int, Goods, from: Spot, to: Spot)
  | confirm_transfer(Int, from: Spot, to: Spot)
  | cancel_transfer(from: Spot, to: Spot)
  | move(Site, to: Site)
  | wait_40_hours
  | refused(Step)

fn Model.latest_promise(self, to: Spot) -> Size {
  @promises.find_last_where(promise => promise.spot == to) else panic("it has had a pledge")
}

fn Model.latest_load(self, to: Spot) -> Size {
  @loads.find_last_where(load => load.spot == to) else panic("it has had a shipment")
}

fn Model.latest_transfer(self, from: Spot, to: Spot) -> Size {
  @transfers.find_last_where(each => each.from == from and each.load.spot == to)
    else panic("they've had a transfer")
}

fn Model.take_step(edit self, step: Step) {
  match step {
    :ask(spot, asked, said) => @ask(spot, asked, said)
    :review(town, said) => @review(town, said)
    :pledge(quantity, goods, to, line) => @pledge(to, line, goods, quantity)
    :withdraw_pledge(to) => @withdraw(@latest_promise(to))
    :ship(quantity, to) => @ship(@latest_promise(to), quantity)
    :confirm_shipment(arrived, to) => @confirm_shipment(@latest_load(to), arrived)
    :transfer(quantity, goods, from, to) => @transfer(from, to, goods, quantity)
    :confirm_transfer(arrived, from, to) => @confirm_transfer(@latest_transfer(from, to), arrived)
    :cancel_transfer(from, to) => @cancel(@latest_transfer(from, to))
    :move(site, to) => @move(site, to)
    :wait_40_hours => @wait_40_hours()
    :refused(attempt) => {
      before = copy self
      @take_step(attempt)
      expect self == before
    }
  }
}

// Few drawn runs would get as far as a delivery, so every run begins with goods on the way to each
// place in one town, and to one in the other town and in the other disaster.
const opening: List<Step> = [
  :ask(baras, Asked { water: 9, kits: 4, packs: 1 }, []),
  :ask(cogon, Asked { rice: 2, kits: 5 }, []),
  :ask(palo, Asked { water: 12, rice: 3, kits: 9, packs: 2 }, [
    Said { village: :baras, goods: :family_pack, included: 1, separate: 0 },
    Said { village: :baras, goods: :water, included: 5, separate: 9 },
    Said { village: :cogon, goods: :kit, included: 3, separate: 2 },
  ]),
  :ask(calogcog, Asked { water: 15, kits: 2 }, []),
  :ask(baras_in_rai, Asked { water: 6, rice: 4, kits: 3 }, []),
  :pledge(9, :kit, to: baras, line: :water),
  :pledge(4, :kit, to: cogon, line: :kit),
  :pledge(2, :family_pack, to: palo, line: :kit),
  :pledge(11, :water, to: calogcog, line: :kit),
  :pledge(3, :kit, to: baras_in_rai, line: :rice),
  :ship(6, to: baras),
  :ship(3, to: cogon),
  :ship(1, to: palo),
  :ship(4, to: calogcog),
  :ship(1, to: baras_in_rai),
]

// Baras, Palo and Calogcog have had their shipments. Cogon has sent on most of what a transfer
// brought it, and two other transfers are on the road.
const goods_sent_on: List<Step> = [
  :confirm_shipment(6, to: baras),
  :confirm_shipment(1, to: palo),
  :confirm_shipment(4, to: calogcog),
  :transfer(2, :kit, from: baras, to: cogon),
  :confirm_transfer(2, from: baras, to: cogon),
  :transfer(5, :water, from: cogon, to: calogcog),
  :transfer(9, :water, from: palo, to: baras),
  :transfer(2, :water, from: calogcog, to: palo),
]

// Baras has then left for Tanauan with goods on the way to it, and Calogcog for Palo.
const villages_swapped: List<Step> = goods_sent_on + [
  :ask(palo, Asked { water: 12, rice: 3, kits: 9 }, []),
  :move(:baras, to: :tanauan),
  :move(:calogcog, to: :palo),
]

// Returns the model once the opening and then these steps have been taken, on an empty server.
fn begin_run(before: [Step]) -> Model {
  set_up_world()
  var model = Model {}
  for step in opening { model.take_step(step) }
  expect model.filed.size == 5 and model.loads.size == 5
  for step in before { model.take_step(step) }
  expect model.transfers.size == before.count(step => step is :transfer(_, _, _, _))
  model.check()
  model
}

fn check_steps(steps: [Step], before: [Step] = []) {
  with_server(() => {
    var model = begin_run(before)
    for step in steps {
      model.take_step(step)
      model.check()
    }
  })
}

// A quick run of the tests only draws a few lists, so these three have each kind of step.
test "the advisory agrees through deliveries, reviews, revisions and lapses" {
  check_steps([
    :confirm_shipment(6, to: baras),
    :confirm_shipment(1, to: palo),
    :confirm_shipment(3, to: calogcog),
    :review(palo, [Said { village: :baras, goods: :kit, included: 9, separate: 5 }]),
    :refused(:review(palo, [
      Said { village: :cogon, goods: :family_pack, included: 3, separate: 0 },
    ])),
    :review(palo, [Said { village: :cogon, goods: :rice, included: 0, separate: 0 }]),
    :ask(tanauan, Asked { kits: 5 }, [
      Said { village: :calogcog, goods: :water, included: 9, separate: 2 },
    ]),
    :ask(palo_in_rai, Asked { rice: 9 }, [
      Said { village: :cogon, goods: :rice, included: 4, separate: 0 },
    ]),
    :ask(baras, Asked { rice: 4 }, []),
    :refused(:pledge(1, :water, to: baras, line: :rice)),
    :refused(:pledge(1, :water, to: baras, line: :water)),
    :pledge(10, :rice, to: tanauan, line: :kit),
    :refused(:pledge(1, :rice, to: tanauan, line: :kit)),
    :wait_40_hours,
    :withdraw_pledge(to: cogon),
    :ask(palo, Asked { water: 6 }, []),
    :wait_40_hours,
    :refused(:ship(1, to: baras)),
    :ask(calogcog, Asked {}, []),
  ])
}

test "it agrees through transfers, their losses, corrections and cancellations" {
  steps: List<Step> = [
    :refused(:confirm_transfer(1, from: baras, to: cogon)),
    :refused(:cancel_transfer(from: baras, to: cogon)),
    :refused(:transfer(1, :family_pack, from: palo, to: baras)),
    :refused(:transfer(1, :water, from: baras, to: baras_in_rai)),
    :transfer(4, :kit, from: baras, to: calogcog),
    :refused(:transfer(2, :kit, from: baras, to: calogcog)),
    :refused(:confirm_shipment(3, to: baras)),
    :refused(:confirm_shipment(4, to: baras)),
    :confirm_transfer(7, from: palo, to: baras),
    :confirm_transfer(4, from: baras, to: calogcog),
    :ask(baras, Asked {}, []),
    :refused(:transfer(1, :rice, from: palo, to: baras)),
    :refused(:transfer(10, :water, from: baras, to: palo)),
    :wait_40_hours,
    :cancel_transfer(from: cogon, to: calogcog),
    :refused(:confirm_transfer(5, from: cogon, to: calogcog)),
    :cancel_transfer(from: baras, to: cogon),
    :ask(palo, Asked {}, []),
  ]

  check_steps(steps, before: goods_sent_on)
}

test "it agrees through moves, their refusals, and the overlaps that they allow" {
  steps: List<Step> = [
    :refused(:move(:palo, to: :tanauan)),
    :refused(:review(palo, [Said { village: :baras, goods: :water, included: 1, separate: 0 }])),
    :ask(tanauan, Asked { kits: 5 }, [
      Said { village: :baras, goods: :kit, included: 4, separate: 2 },
    ]),
    :refused(:move(:baras, to: :palo)),
    :move(:baras, to: :tanauan),
    :confirm_transfer(9, from: palo, to: baras),
    :ship(2, to: baras),
    :confirm_shipment(2, to: baras),
    :ask(palo_in_rai, Asked { rice: 9 }, [
      Said { village: :cogon, goods: :rice, included: 0, separate: 0 },
    ]),
    :refused(:move(:cogon, to: :tanauan)),
    :review(palo_in_rai, []),
    :move(:cogon, to: :tanauan),
    :move(:calogcog, to: :tanauan),
    :review(tanauan, [Said { village: :baras, goods: :kit, included: 0, separate: 0 }]),
    :refused(:move(:baras, to: :palo)),
    :ask(tanauan, Asked { kits: 1 }, []),
    :move(:baras, to: :palo),
    :wait_40_hours,
    :wait_40_hours,
    :pledge(1, :water, to: baras, line: :water),
  ]

  check_steps(steps, before: villages_swapped)
}

// ## Drawn runs

// Every number is drawn small, and is then scaled or used as a position in a list.
type Few = Int where 0 <= it <= 9

// Most of what happens is in one town, so that it piles up.
const drawn_spots: List<Spot> = spots + [palo, baras, cogon]

data DrawnAsked { water: Few, rice: Few, kits: Few, packs: Few }

fn DrawnAsked.asked(self) -> Asked {
  Asked { water: @water * 3, rice: @rice, kits: @kits, packs: @packs / 3 }
}

data DrawnSaid { village: Few, goods: Goods, included: Few?, separate: Few? }
type DrawnSayings = List<DrawnSaid> where it.size <= 3

// Each is mostly about one of the town's own villages, and otherwise Baras, wherever that is.
fn Model.said_by(self, spot: Spot, drawn: [DrawnSaid]) -> List<Said> {
  if not spot.site.is_town() { return [] }
  own = @villages(spot.site)
  drawn.map(each => Said {
    village: if each.village == 9 or own.is_empty() {
      :baras
    } else {
      own[each.village % own.size]
    },
    goods: each.goods,
    included: each.included.map(few => Int(few)),
    separate: each.separate.map(few => Int(few)),
  })
}

// `spot`, `from` and `to` are positions in `drawn_spots`. `which` picks any of the pledges,
// shipments or transfers so far.
type Draw =
  | ask(spot: Few, asked: DrawnAsked, said: DrawnSayings)
  | review(spot: Few, said: DrawnSayings)
  | pledge(spot: Few, line: Goods, goods: Goods, size: Few)
  | ship(which: Few, size: Few)
  | confirm_shipment(which: Few, loss: Few)
  | withdraw_pledge(which: Few)
  | wait_40_hours
  | transfer(from: Few, to: Few, goods: Goods, size: Few)
  | confirm_transfer(which: Few, loss: Few)
  | cancel_transfer(which: Few)
  | move(spot: Few, to_tanauan: Bool)

type Draws = List<Draw> where it.size <= 16

fn Load.after_loss(self, loss: Few) -> Int { max(@quantity - loss / 3, 0) }

fn Model.take_draw(edit self, draw: Draw) {
  match draw {
    :ask(spot, asked, said) =>
      @ask(drawn_spots[spot], asked.asked(), @said_by(drawn_spots[spot], said))
    :review(spot, said) => {
      town = @town_around(drawn_spots[spot])
      @review(town, @said_by(town, said))
    }
    :pledge(spot, line, goods, size) =>
      @pledge(drawn_spots[spot], line, goods, if goods == :water { size * 5 + 1 } else { size + 1 })
    :ship(which, size) => @ship(which % @promises.size, size + 1)
    :confirm_shipment(which, loss) => {
      at = which % @loads.size
      @confirm_shipment(at, @loads[at].after_loss(loss))
    }
    :withdraw_pledge(which) => @withdraw(which % @promises.size)
    :wait_40_hours => @wait_40_hours()
    :transfer(from, to, goods, size) =>
      @transfer(drawn_spots[from], drawn_spots[to], goods, size + 1)
    :confirm_transfer(which, loss) => if not @transfers.is_empty() {
      at = which % @transfers.size
      @confirm_transfer(at, @transfers[at].load.after_loss(loss))
    }
    :cancel_transfer(which) => if not @transfers.is_empty() { @cancel(which % @transfers.size) }
    :move(spot, to_tanauan) =>
      @move(drawn_spots[spot].site, if to_tanauan { :tanauan } else { :palo })
  }
}

fn check_draws(draws: [Draw], before: [Step] = []) {
  with_server(() => {
    var model = begin_run(before)
    for draw in draws {
      model.take_draw(draw)
      model.check()
    }
  })
}

test "the advisory agrees with a list of every unit of need" (draws: Draws) {
  set_time_limit(5m)
  check_draws(draws)
}

test "it agrees while goods are sent from place to place" (draws: Draws) {
  set_time_limit(5m)
  check_draws(draws, before: goods_sent_on)
}

test "it agrees while villages are moved from town to town" (draws: Draws) {
  set_time_limit(5m)
  check_draws(draws, before: villages_swapped)
}

// Palo says something of Baras or of Cogon.
type Bit = Int where 0 <= it <= 1
data Remark { is_of_cogon: Bool, is_kit: Bool, included: Bit?, separate: Bit? }
type Remarks = List<Remark> where it.size <= 2

fn Remark.said(self) -> Said {
  Said {
    village: if @is_of_cogon { :cogon } else { :baras },
    goods: if @is_kit { :kit } else { :water },
    included: @included.map(bit => Int(bit)),
    separate: @separate.map(bit => Int(bit)),
  }
}

data Turn { is_in_rai: Bool, sends_lines: Bool, remarks: Remarks, then_takes_back: Bool }
type Turns = List<Turn> where 1 <= it.size <= 6

test "a village may leave just when none of its need can be in its old town's lists" (
  turns: Turns,
) {
  set_time_limit(5m)
  with_server(() => {
    set_up_world()
    var model = Model {}
    asked = Asked { kits: 9 }
    for town in [palo, palo_in_rai] { model.ask(town, asked, []) }
    for turn in turns {
      speaker = if turn.is_in_rai { palo_in_rai } else { palo }
      said = turn.remarks.map(remark => remark.said())
      if turn.sends_lines { model.ask(speaker, asked, said) } else { model.review(speaker, said) }
      if turn.then_takes_back {
        zeros = Said { village: :baras, goods: :kit, included: 0, separate: 0 }
        for town in [palo, palo_in_rai] { model.review(town, [zeros]) }
      }

      for town in [Site.tanauan, :palo] { model.move(:baras, town) }
    }
  })
}

type Reviews = List<Remarks> where 1 <= it.size <= 4

test "a review changes only the figures that it gives" (reviews: Reviews) {
  set_time_limit(5m)
  with_server(() => {
    set_up_world()
    var model = Model {}
    at_first = [Said { village: :baras, goods: :kit, included: 2, separate: 3 }]
    model.ask(palo, Asked { kits: 9 }, at_first)
    for remarks in reviews { model.review(palo, remarks.map(remark => remark.said())) }
  })
}
