// The rest of this module is tested through the whole server, in main.tests.
test "a client is forgotten once its connection has closed" {
  var clients = Clients {}
  for id in 1..=2 { clients.by_id[id] = Client { id } }
  clients.handle(:closed(1, :reset))
  expect clients.by_id.keys() == [2]
}
