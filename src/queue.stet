// Rows that are waiting to be looked at. The lowest comes out first, so a row never comes out while
// one of its ancestors is waiting. A row that's added twice waits once.
import sorted { SortedMap }
import ./change { ChangeId }
import ./history { History, height }

pub type Queue { rows: SortedMap<(i128, ChangeId), ()> = SortedMap.new() }
  claim @rows.is_valid()

pub spec fn is_waiting(queue: Queue, history: History, row: ChangeId) -> Bool {
  queue.rows.value_of((height(history, row), row)) is not none
}

// Each row waits at the height that it has in this history.
pub spec fn is_queue_of(queue: Queue, history: History) -> Bool {
  every key: (i128, ChangeId) {
    queue.rows.value_of(key) is none or key.0 == height(history, key.1)
  }
}

pub fn Queue.new() -> Queue {
  claim every key: (i128, ChangeId) { result.rows.value_of(key) is none }

  Queue {}
}

pub fn Queue.add(edit self, history: History, rows: [ChangeId]) {
  proved require is_queue_of(self, history)
  claim is_queue_of(self, history)
  claim every row: ChangeId {
    is_waiting(self, history, row) == (is_waiting(old self, history, row) or rows.has(row))
  }

  for at, row in rows {
    invariant every id: ChangeId {
      is_waiting(self, history, id) == (is_waiting(old self, history, id) or rows[..at].has(id))
    }

    _ = @rows.put((history.height_of(row), row), ())
  }
}

pub fn Queue.pop(edit self) -> ChangeId? {
  claim every history: History {
    if is_queue_of(old self, history) {
      is_queue_of(self, history) and every row: ChangeId {
        is_waiting(old self, history, row) == (is_waiting(self, history, row) or result == row)
          and if is_waiting(self, history, row) {
            result is some(first) and height(history, first) <= height(history, row)
          }
      }
    }
  }

  @rows.pop_first()?.key.1
}
