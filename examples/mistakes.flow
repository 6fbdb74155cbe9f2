# A retry after the cutoff pays again, by the other rail.
handler transfer(order unique id) {
  if now() < order.cutoff {
    call ted.send(order.amount) key ("ted", order.id)
  } else {
    call pix.send(order.amount) key ("pix", order.id)
  }
}

# Only the first employee is paid.
handler payroll(run unique id) {
  for employee in run.employees unique cpf {
    call pix.send(employee.salary) key ("salary", run.id)
  }
}

# The fee looks like a duplicate of the charge, and a retry may use another exchange rate.
handler checkout(cart unique id) {
  let rate = lookup("usd_brl")
  call bank.debit(cart.dollars * rate) key ("checkout", cart.id)
  call bank.debit(cart.fee) key ("checkout", cart.id)
}
