// Sends generated requests to every route, in search of one that breaks a rule of the store.
import server/request_search
import server/scenarios
import ./helpers { with_server }
import ./outsiders { set_up_production }

with scenarios

test "no sequence of requests breaks a rule" (seed: request_search.Seed) {
  request_search.run(with_server, seed, set_up_production)
}
