test "a pledge lapses at its time exactly, and keeps what was shipped" {
  lapses_at = Moment.epoch() + 72h
  pledge = Progress {
    quantity: 100,
    shipped: 50,
    in_transit: 20,
    delivered: 25,
    lapses_at,
    is_withdrawn: false,
  }

  expect pledge.donation(lapses_at - 1us) == Donation { delivered: 25, in_transit: 20, pledged: 50 }
  expect pledge.donation(lapses_at) == Donation { delivered: 25, in_transit: 20, pledged: 0 }
  expect pledge.status(lapses_at) == :lapsed
  expect Progress { ..pledge, is_withdrawn: true }.status(lapses_at) == :withdrawn
  expect Progress { ..pledge, shipped: 100 }.status(lapses_at) == :shipped
}
