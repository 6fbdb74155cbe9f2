import ./helpers { flow_of }

test "each value, condition, list and key has its class and the reason" {
  traced = flow_of(`
    let started = now()
    save nonce = uuid()
    if started > r.deadline {
      let answer = call bank.pay(r.amount) key ("pay", nonce)
    }
    for row in lookup("rows") {
      call books.post() key (row.id, random())
      call sms.send()
    }
    `)

  expect table_of(traced, traced.handlers[0]).lines() == [
    `     1  stable      request    r`,
    `     2  changeable  value      started                        now() on line 2 reads the clock`,
    `     3  stable      value      nonce                          saved in a checkpoint`,
    `     4  changeable  condition  started > r.deadline           now() on line 2 reads the clock; guards bank.pay`,
    `     5  stable      key        bank.pay ("pay", nonce)`,
    `     5  changeable  value      answer                         bank.pay on line 5 may answer a retry differently`,
    `     7  changeable  list       lookup("rows")                 lookup("rows") on line 7 reads data that others can change; guards books.post`,
    `     7  changeable  value      row                            lookup("rows") on line 7 reads data that others can change`,
    `     8  changeable  key        books.post (row.id, random())  lookup("rows") on line 7 reads data that others can change`,
    `     9  missing     key        sms.send`,
  ]
}
