// What a counting sort does, for its proofs. Each item goes in the bucket that its key names.

pub spec fn in_bucket<T: Exact>(items: [T], key: fn(T) -> Int, bucket: Int) -> List<T> {
  items.filter(item => key(item) == bucket)
}

pub spec fn bucket_start<T: Exact>(items: [T], key: fn(T) -> Int, bucket: Int) -> Int {
  items.count(item => key(item) < bucket)
}

// Each bucket has the same items in both lists, in the same order.
pub spec fn have_same_buckets<T: Exact>(a: [T], b: [T], key: fn(T) -> Int, count: Int) -> Bool {
  fit(a, key, count) and fit(b, key, count) and every bucket in 0..count {
    identical(in_bucket(a, key, bucket), in_bucket(b, key, bucket))
  }
}

pub spec fn fit<T: Exact>(items: [T], key: fn(T) -> Int, count: Int) -> Bool {
  every item in items { 0 <= key(item) < count }
}

pub spec fn is_sorted_by<T: Exact>(items: [T], key: fn(T) -> Int) -> Bool {
  every i in 0..items.size {
    every j in i..items.size { key(items[i]) <= key(items[j]) }
  }
}

pub spec fn are_counts<T: Exact>(counts: [Int], items: [T], key: fn(T) -> Int) -> Bool {
  every bucket, count in counts { count == in_bucket(items, key, bucket).size }
}

// The first `done` items are at the front of their buckets, and `next` is where each goes on.
pub spec fn are_placed<T: Exact>(
  out: [T],
  next: [Int],
  items: [T],
  key: fn(T) -> Int,
  done: Int,
) -> Bool {
  opaque

  0 <= done <= items.size
    and out.size == items.size
    and fit(items, key, next.size)
    and every bucket, end in next {
      start = bucket_start(items, key, bucket)
      start <= end <= out.size and identical(out[start..end], in_bucket(items[..done], key, bucket))
    }
}

pub proof fn next_start<T: Exact>(items: [T], key: fn(T) -> Int, bucket: Int) {
  decreases items.size
  claim bucket_start(items, key, bucket + 1)
    == bucket_start(items, key, bucket) + in_bucket(items, key, bucket).size

  if items.size > 0 { next_start(items[..items.size - 1], key, bucket) }
}

proof fn counts_add_up<T: Exact>(counts: [Int], items: [T], key: fn(T) -> Int, bucket: Int) {
  require are_counts(counts, items, key), fit(items, key, counts.size), 0 <= bucket <= counts.size
  decreases bucket
  claim counts[..bucket].sum() == bucket_start(items, key, bucket)

  if bucket > 0 { counts_add_up(counts, items, key, bucket - 1) }
}

pub proof fn placing_starts<T: Exact>(
  out: [T],
  counts: [Int],
  next: [Int],
  items: [T],
  key: fn(T) -> Int,
) {
  require out.size == items.size, are_counts(counts, items, key), fit(items, key, counts.size)
  require next.size == counts.size, every bucket, start in next { start == counts[..bucket].sum() }
  claim every bucket, start in next { start == bucket_start(items, key, bucket) } by {
    counts_add_up(counts, items, key, bucket)
  }

  claim are_placed(out, next, items, key, 0)
}

pub proof fn placing_goes_on<T: Exact>(
  out: [T],
  next: [Int],
  items: [T],
  key: fn(T) -> Int,
  done: Int,
) {
  spec own = key(items[done])

  require 0 <= done < items.size, are_placed(out, next, items, key, done)

  claim 0 <= own < next.size and 0 <= next[own] < out.size
  claim are_placed(
    out.with_item_at(next[own], items[done]),
    next.with_item_at(own, next[own] + 1),
    items,
    key,
    done + 1,
  )

  prove every bucket, end in next {
    end + Int(bucket == own) <= bucket_start(items, key, bucket + 1)
  } by {
    next_start(items, key, bucket)
  }
}

pub spec fn are_grouped<T: Exact>(out: [T], items: [T], key: fn(T) -> Int, count: Int) -> Bool {
  out.size == items.size and every bucket in 0..count {
    (start, end) = (bucket_start(items, key, bucket), bucket_start(items, key, bucket + 1))
    start <= end and identical(out[start..end], in_bucket(items, key, bucket))
  }
}

pub proof fn placing_ends<T: Exact>(out: [T], next: [Int], items: [T], key: fn(T) -> Int) {
  require are_placed(out, next, items, key, items.size)
  claim are_grouped(out, items, key, next.size) and have_same_buckets(out, items, key, next.size)
  claim is_sorted_by(out, key)

  unfold are_placed(out, next, items, key, items.size)
  prove every bucket, end in next { end == bucket_start(items, key, bucket + 1) } by {
    next_start(items, key, bucket)
  }

  first_groups(out, items, key, next.size, next.size, 0)
  prove every bucket in 0..next.size {
    identical(in_bucket(out, key, bucket), in_bucket(items, key, bucket))
  } by {
    first_groups(out, items, key, next.size, next.size, bucket)
  }
}

proof fn first_groups<T: Exact>(
  out: [T],
  items: [T],
  key: fn(T) -> Int,
  count: Int,
  done: Int,
  bucket: Int,
) {
  spec first = out[..bucket_start(items, key, done)]

  require 0 <= done <= count,
    bucket >= 0,
    fit(items, key, count),
    are_grouped(out, items, key, count)
  decreases done

  claim fit(first, key, done) and is_sorted_by(first, key)
  claim identical(
    in_bucket(first, key, bucket),
    if bucket < done { in_bucket(items, key, bucket) } else { [] },
  )

  if done > 0 {
    first_groups(out, items, key, count, done - 1, bucket)
    bucket_of_bucket(items, key, done - 1, bucket)
  }
}

proof fn bucket_of_bucket<T: Exact>(items: [T], key: fn(T) -> Int, outer: Int, inner: Int) {
  decreases items.size
  claim identical(
    in_bucket(in_bucket(items, key, outer), key, inner),
    if inner == outer { in_bucket(items, key, outer) } else { [] },
  )

  if items.size > 0 { bucket_of_bucket(items[..items.size - 1], key, outer, inner) }
}

// A bucket of a finer key can be picked out of the coarse bucket that holds it.
pub proof fn finer_bucket<T: Exact>(
  items: [T],
  coarse: fn(T) -> Int,
  outer: Int,
  fine: fn(T) -> Int,
  inner: Int,
) {
  require every item in items {
    if fine(item) == inner { coarse(item) == outer }
  }

  decreases items.size
  claim identical(
    in_bucket(in_bucket(items, coarse, outer), fine, inner),
    in_bucket(items, fine, inner),
  )

  if items.size > 0 {
    finer_bucket(items[..items.size - 1], coarse, outer, fine, inner)
  }
}

pub proof fn nothing_is_lost<T: Exact>(a: [T], b: [T], key: fn(T) -> Int, count: Int) {
  require have_same_buckets(a, b, key, count)
  claim is_permutation(a, b)

  prove every item in a + b { a.count_of(item) == b.count_of(item) } by {
    counted_in_its_bucket(a, key, item)
  }
}

proof fn counted_in_its_bucket<T: Exact>(items: [T], key: fn(T) -> Int, item: T) {
  decreases items.size
  claim items.count_of(item) == in_bucket(items, key, key(item)).count_of(item)

  if items.size > 0 { counted_in_its_bucket(items[..items.size - 1], key, item) }
}

// A bucket's items are in the order that they were in.
pub proof fn bucket_stays_sorted<T: Exact>(
  items: [T],
  key: fn(T) -> Int,
  bucket: Int,
  order: fn(T) -> Int,
) {
  require is_sorted_by(items, order)
  decreases items.size
  claim is_sorted_by(in_bucket(items, key, bucket), order)

  if items.size > 0 {
    bucket_stays_sorted(items[..items.size - 1], key, bucket, order)
  }
}
