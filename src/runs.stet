// What `chunks_by` does to a list whose equal keys are already together. Only proofs use this.

// `holds` is true of each item and every item after it.
pub spec fn pairwise<T: Exact>(items: [T], holds: fn(T, T) -> Bool) -> Bool {
  every j in 0..items.size {
    every i in 0..j { holds(items[i], items[j]) }
  }
}

pub spec fn are_together<T: Exact, K: Equal + Exact>(items: [T], key: fn(T) -> K) -> Bool {
  every k in 0..items.size {
    every j in 0..k {
      every i in 0..j {
        if key(items[i]) == key(items[k]) { key(items[j]) == key(items[k]) }
      }
    }
  }
}

// Each run is all the items that have its key, and each item's key has a run.
pub proof fn are_groups<T: Equal + Exact, K: Equal + Exact>(items: [T], key: fn(T) -> K) {
  require are_together(items, key)
  decreases items.size
  claim every run in items.chunks_by(key) {
    (every item in run { items.has(item) and key(item) == key(run[0]) })
      and (every item in items {
        if key(item) == key(run[0]) { run.has(item) }
      })
  }

  claim every item in items {
    any run in items.chunks_by(key) { key(run[0]) == key(item) }
  }

  if items.size > 0 {
    end = items.chunks_by(key)[0].size
    first_run(items, key, end)
    are_groups(items[end..], key)
  }
}

// An order among the items holds within each run, and between the runs, whose keys all differ.
pub proof fn keep_order<T: Equal + Exact, K: Equal + Exact>(
  items: [T],
  key: fn(T) -> K,
  before: fn(T, T) -> Bool,
) {
  require are_together(items, key), pairwise(items, before)
  decreases items.size

  spec runs = items.chunks_by(key)
  claim every run in runs { pairwise(run, before) }
  claim every j in 0..runs.size {
    every i in 0..j {
      before(runs[i][0], runs[j][0]) and key(runs[i][0]) != key(runs[j][0])
    }
  }

  if items.size > 0 {
    end = runs[0].size
    first_run(items, key, end)

    // Each later run is made of later items, so it follows the first run and has another key.
    are_groups(items[end..], key)
    keep_order(items[end..], key, before)
  }
}

proof fn first_run<T: Equal + Exact, K: Equal + Exact>(items: [T], key: fn(T) -> K, end: Int) {
  require items.size > 0, are_together(items, key), end == items.chunks_by(key)[0].size
  claim identical(items.chunks_by(key), [items[..end]] + items[end..].chunks_by(key))
  claim every at, item in items { (key(item) == key(items[0])) == (at < end) }
  claim are_together(items[end..], key)
}
