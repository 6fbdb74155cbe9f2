# Pays by TED if Pix refuses. That's only safe because Pix never goes back on a refusal.
partner pix keeps refusals

handler pay(order unique id) {
  call pix.send(order.payee, order.amount) key ("by pix", order.id) on refusal {
    call ted.send(order.payee, order.amount) key ("by ted", order.id)
  }
}
