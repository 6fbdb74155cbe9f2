# Each key is one text. A position is only digits, so the ":" shows where the run's id ends.
handler pay_salaries(run unique id) {
  call bank.debit(run.total) key ("debit:" + run.id)
  for n, line in run.lines {
    call pix.send(line.payee, line.amount) key ("salary:" + run.id + ":" + n)
  }
}
