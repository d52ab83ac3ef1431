// Exact counts. The number is private to this module, and only comes out with noise added.
import json { Json }
import logging
import server/cached
import server/http { Request }
import server/saved_state
import ./breakdowns { Breakdown }
import ./dataset { Version }
import ./epsilon { Cost }
import ./noise
import ./questions { Question }
import ./state { State }

// The count for a key at one version of the table, and what a question cost at that moment.
pub type Exact {
  pub readonly version: Version,
  pub readonly key_text: Text,
  pub readonly epsilon: Cost,
  count: Size,
}

// The exact count, for claims. No code can call this.
pub spec fn Exact.number(self) -> Int { @count }

data CacheKey is Json { version: Int, key_text: Text }

// The cache serves those who ask a new question at the same time, or ask it again after its answer
// couldn't be saved. An entry can't go stale, since a change to the table moves on to other keys.
// `question` has to have been read with the columns of `state`.
pub fn count(request: Request, state: Frozen<State>, question: Question) -> Exact {
  claim if succeeds {
    result.version == state.dataset.current_version()
      and result.key_text == question.text
      and state.dataset.definition?.epsilon == result.epsilon
  }

  // No count is refused for what it is, as a small one might be.
  claim if fails {
    state.dataset.definition is none or cached.any_answer failed _
  }

  // The number is what the cache has for this version and this key.
  claim if succeeds {
    any cached.any_answer<CacheKey, Size>(_, _, cached_as, _) returned number {
      cached_as.version == result.version.number()
        and cached_as.key_text == result.key_text
        and number == result.count
    }
  }

  (version, epsilon) = (state.dataset.current_version(), state.dataset.defined().epsilon)
  rows = cached.any_answer(
    "exact_counts",
    forever,
    CacheKey { version: version.number(), key_text: question.text },
    () => {
      // What goes into the cache is the count for that version and that key.
      claim if succeeds { result == state.dataset.selected(question.key) }
      claim if fails { saved_state.read failed _ }

      logging.info("count rows", [("version", "{version.number()}")])
      saved_state.read(request, state, seen => {
        claim never fails

        seen.dataset.count(question.key)
      })
    },
  )

  Exact { version, key_text: question.text, epsilon, count: rows }
}

// The count for each cell of a breakdown, all at one version of the table.
pub type Tally {
  pub readonly breakdown: Frozen<Breakdown>,
  pub readonly version: Version,
  pub readonly epsilon: Cost,
  pub readonly cells: List<Exact>,
}
  claim @cells.size == @breakdown.cells.size and every at in 0..@cells.size {
    @cells[at].key_text == @breakdown.cells[at].text
      and @cells[at].version == @version
      and @cells[at].epsilon == @epsilon
  }

data CellsCacheKey is Json { version: Int, key_texts: List<Text> }

// Like `count`, for a whole breakdown, which is one entry in the cache.
pub fn count_cells(request: Request, state: Frozen<State>, breakdown: Frozen<Breakdown>) -> Tally {
  claim if succeeds {
    identical(result.breakdown, breakdown)
      and result.version == state.dataset.current_version()
      and state.dataset.definition?.epsilon == result.epsilon
  }

  claim if fails {
    state.dataset.definition is none or cached.any_answer failed _
  }

  // The numbers are what the cache has for this version and these keys.
  claim if succeeds {
    any cached.any_answer<CellsCacheKey, List<Size>>(_, _, cached_as, _) returned numbers {
      cached_as.version == result.version.number()
        and cached_as.key_texts.size == result.cells.size
        and every at in 0..result.cells.size {
          cached_as.key_texts[at] == result.cells[at].key_text
            and numbers.get(at) == result.cells[at].count
        }
    }
  }

  (version, epsilon) = (state.dataset.current_version(), state.dataset.defined().epsilon)
  key_texts = breakdown.cells.map(cell => Text(cell.text))
  rows = cached.any_answer(
    "exact_cells",
    forever,
    CellsCacheKey { version: version.number(), key_texts },
    () => {
      claim if succeeds {
        result.size == breakdown.cells.size and every at in 0..result.size {
          result[at] == state.dataset.selected(breakdown.cells[at].key)
        }
      }

      claim if fails { saved_state.read failed _ }

      logging.info("count rows", [("version", "{version.number()}")])
      saved_state.read(request, state, seen => {
        claim never fails

        seen.dataset.count_cells(breakdown)
      })
    },
  )

  cells = List.filled_by(key_texts.size, at => Exact {
    version,
    key_text: key_texts[at],
    epsilon,
    count: rows[at],
  })

  Tally { breakdown, version, epsilon, cells }
}

// It can be negative. Raising it to 0 would bias an analyst's sums.
pub fn Exact.with_noise(self) -> Int {
  claim noise.draw.calls.size == 1
  claim any noise.draw(cost) returned drawn { cost == @epsilon and result == @count + drawn }

  @count + noise.draw(@epsilon)
}
