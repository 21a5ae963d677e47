import tasks
import server/scenarios { Call, Reply, wait }

// How long each caller waits before they send, in milliseconds.
pub type Delay = Int where 0 <= it <= 15

// A scene is too long for `simulate` to try more than a few orders of its tasks. So a race takes
// its delays as the test's parameters, and each set of them is run in another order.
pub fn race(calls: [Call], delays: [Delay]) -> List<Reply> {
  simulate(only: [], () => tasks.map_index(calls.size, i => {
    wait(Duration.from_ms(delays[i]))
    calls[i].send()
  }))
}
