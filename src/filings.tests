import server/scenarios { move_clock }
import server/test_db
import ./progress { Donation }
import ./helpers {
  agency, donate, includes, keeps_separate, send_cancellation, send_delivery, send_pledge,
  send_request, send_revision, send_shipment, send_transfer, set_up_palo, shown_town, with_server,
}

with scenarios

type Few = Int where 0 <= it <= 3

// One pledge's story, and how long passes before the next is made.
data Story {
  is_pack: Bool,
  shipped: Few,
  unshipped: Few,
  arrived: Few?,
  is_withdrawn: Bool,
  days: Few,
}

type Stories = List<Story> where 1 <= it.size <= 3

fn Story.play(self) {
  item = if @is_pack { "family_pack" } else { "water" }
  id = send_pledge(agency(), 1, "water", max(@shipped + @unshipped, 1), item).int_at("id")
  if @shipped > 0 {
    shipment_id = send_shipment(agency(), id, @shipped).int_at("id")
    if @arrived is some(arrived) {
      expect send_delivery(agency(), shipment_id, min(arrived, @shipped)).status() == 200
    }
  }

  if @is_withdrawn {
    expect agency().post("/pledges/{id}/withdrawal", "").status() == 200
  }

  move_clock(24h * @days + 1s)
}

fn in_all(donations: [Donation]) -> Donation {
  Donation {
    delivered: donations.sum(each => each.delivered),
    in_transit: donations.sum(each => each.in_transit),
    pledged: donations.sum(each => each.pledged),
  }
}

// Plays each story five times. No more than four entries may then be read for an item.
fn check_reading(stories: [Story]) {
  with_server(() => {
    town = set_up_palo().town
    _ = send_request(agency(), town, [("water", 10_000)])
    for _ in 0..5 {
      for story in stories { story.play() }
    }

    with db.Pool = db.new_pool(), db.Db = test_db.of_scene() {
      all = db.all<Pledge>(
        "select * from {pledges.with_progress(access.pledges_to_count())} pledge"
      )

      // It's tried at the very moment that each pledge lapses, and just before.
      for now in all.map(each => each.progress.lapses_at)
          + all.map(each => each.progress.lapses_at - 1us) {
        own = db.snapshot(tx => load(edit tx, 1, [town], now))[0].own else panic("it has filed")
        for item in ["water", "family_pack"] {
          found = own.promised.filter(each => each.item == item)
          made = all.filter(each => each.item == item)
          expect found.size <= 4
          expect in_all(found.map(each => each.donation))
            == in_all(made.map(each => each.progress.donation(now)))
        }
      }
    }
  })
}

test "what's read for a request doesn't grow with its pledges, and counts for just what they do" (
  stories: Stories,
) {
  set_time_limit(120s)
  check_reading(stories)
}

test "it doesn't grow with pledges that are untouched, withdrawn, in transit or delivered" {
  plain = Story {
    is_pack: false,
    shipped: 0,
    unshipped: 3,
    arrived: none,
    is_withdrawn: false,
    days: 0,
  }

  check_reading([
    plain,
    Story { ..plain, shipped: 1, is_withdrawn: true },
    Story { ..plain, shipped: 3, unshipped: 0, arrived: 2, days: 1 },
    Story { ..plain, is_pack: true, shipped: 2 },
  ])
}

// What a village asks for once it has revised, and whether it was sent packs before that.
data Wants { tarps: Few, packs: Few, was_sent_packs: Bool }

fn Wants.file(self, place_id: Int) {
  id = send_request(agency(), place_id, [("water", 100)]).int_at("id")
  for _ in 0..if @was_sent_packs { 2 } else { 0 } { donate(id, "water", 1, item: "family_pack") }

  lines = [("tarp", Int(@tarps)), ("family_pack", Int(@packs))].filter(line => line.1 > 0)
  expect send_revision(agency(), id, 1, lines).status() == 201
}

test "a town's size goes by its places, rows and overlaps, and not by the catalog" (
  baras: Wants,
  cogon: Wants,
  overlap_count: Few,
  unused_items: Few,
) {
  set_time_limit(120s)
  with_server(() => {
    palo = set_up_palo()
    for n in 0..unused_items {
      _ = agency().post("/items", "\{\"code\":\"i{n}\",\"name\":\"Unused\",\"unit\":\"kg\"}")
    }

    baras.file(palo.baras)
    cogon.file(palo.cogon)
    said = [
      includes(palo.baras, "rice", 1),
      includes(palo.cogon, "rice", 1),
      keeps_separate(palo.cogon, "tarp", 1),
    ]
    id = send_request(agency(), palo.town, [("rice", 5)], said).int_at("id")
    _ = send_revision(agency(), id, 1, [("rice", 5)], said[..overlap_count])

    rows = shown_town().places.sum(place => place.needs.size)
    with db.Pool = db.new_pool(), db.Db = test_db.of_scene() {
      found = db.snapshot(tx => sizes(edit tx, 1, [palo.town]))
      expect found.map(town => town.entries) == [3 + rows + overlap_count]
    }
  })
}

test "goods count toward a town's size once at each end of their transfers" {
  with_server(() => {
    palo = set_up_palo()
    _ = send_request(agency(), palo.baras, [("water", 100), ("rice", 100)])
    _ = send_request(agency(), palo.cogon, [("water", 100)])
    for item in ["water", "rice"] { donate(1, item, 100) }

    with db.Pool = db.new_pool(), db.Db = test_db.of_scene() {
      for (item, entries) in [("water", 5), ("family_pack", 9), ("family_pack", 9)] {
        expect send_transfer(agency(), 1, 2, 1, item).status() == 201
        expect db.snapshot(tx => sizes(edit tx, 1, [palo.town]))[0].entries == entries
      }

      for id in [2, 3] { _ = send_cancellation(agency(), id) }
      expect db.snapshot(tx => sizes(edit tx, 1, [palo.town]))[0].entries == 5
    }
  })
}
