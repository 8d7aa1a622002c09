// Several people acting at once.
import tasks
import server/scenarios { Call, Reply }

// Sends the calls together, and has the test run again with them interleaved in other ways.
// Make each with its client's `new_call`. The replies are in the order of the calls.
pub fn race(attempts: [Call]) -> List<Reply> {
  simulate(only: [], () => tasks.map_index(attempts.size, i => attempts[i].send()))
}

pub fn race_statuses(attempts: [Call]) -> List<Int> { race(attempts).map(reply => reply.status()) }
