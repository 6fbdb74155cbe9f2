# Pays a merchant's sellers by Pix. Everything that could change is saved before it's used.
handler pay_sellers(payout unique id) {
  save started = now()
  if started > payout.expires_at {
    return "expired"
  }

  save hold = call ledger.hold(payout.merchant, payout.total) key ("hold", payout.id)
  if not hold.approved {
    return "no funds"
  }

  for seller in payout.sellers unique tax_id {
    save end_to_end_id = uuid()
    call pix.send(seller.pix_key, seller.amount) key (end_to_end_id)
  }

  call ledger.settle(hold.id) key ("settle", payout.id)
}
