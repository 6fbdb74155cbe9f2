# The key is saved, but only once the money has gone.
handler refund(order unique id) {
  let nonce = uuid()
  call pix.refund(order.amount) key ("refund", nonce)
  save nonce
}
