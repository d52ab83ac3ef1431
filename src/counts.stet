// Exact counts. The number is private to this module, and only comes out with noise added.
import server/http { Request }
import server/saved_state
import ./epsilon { Cost }
import ./noise
import ./questions { Question }
import ./state { State }

// The count for a key at one version of the table, and what a question cost at that moment.
pub type Exact {
  pub readonly version: Int,
  pub readonly key: Text,
  pub readonly epsilon: Cost,
  count: Size,
}

// `question` has to have been read with the columns of `state`.
pub fn count(request: Request, state: Frozen<State>, question: Question) -> Exact {
  (version, epsilon) = (state.dataset.version, state.dataset.defined().epsilon)
  rows = saved_state.read(request, state, seen => seen.dataset.count(question.key))
  Exact { version, key: question.text, epsilon, count: rows }
}

// It can be negative. Raising it to 0 would bias an analyst's sums.
pub fn Exact.with_noise(self) -> Int { @count + noise.draw(@epsilon) }
