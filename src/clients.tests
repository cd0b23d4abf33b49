// The rest of this module is tested through the whole server, in src/scenes.
import server/scenarios

test "a client is forgotten once its connection has closed" with scenarios {
  var clients = Clients {}
  socket = net.listen("127.0.0.1", 8090)
  for id in 1..=2 { clients.by_id[id] = Client { id, socket: socket.id() } }
  clients.handle(:closed(1, :reset))
  expect clients.by_id.keys() == [2]
}
