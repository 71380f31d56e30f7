// How much one session may fetch. The broker does nothing else while it spells an answer.
//
// A real subscriber goes forward through each topic, and goes back only for what was lost. So only
// going back is limited, and the largest backlog comes as fast as the broker can send it.
import rate_limit { Bucket, BucketLimit }
import ./bulletin { Topic }
import ./packet { Wanted }

const limit = BucketLimit { n: 10, per: 1s, burst: 100 }

pub type Allowance {
  reached: Map<Topic, Size> = Map(),  // how far into each topic the session has been answered
  going_back: Bucket,                 // what it has left for requests that begin before that
}

// The request goes back, and the session has done that too often.
pub spec fn Allowance.is_exceeded(self, topic: Topic, wanted: Wanted, now: MonotonicTime) -> Bool {
  @reached.get(topic) is some(end) and wanted.first < end and @going_back.remaining(limit, now) == 0
}

pub fn Allowance.new(now: MonotonicTime) -> Allowance {
  Allowance { going_back: Bucket.full(limit, now) }
}

// Returns whether to answer a request, on a topic that has had `count` bulletins.
pub fn Allowance.spend(
  edit self,
  topic: Topic,
  wanted: Wanted,
  count: Size,
  now: MonotonicTime,
) -> Bool {
  claim result == not (old self).is_exceeded(topic, wanted, now)

  edit end = @reached.get_or_insert(topic, 0)
  if wanted.first < end and @going_back.try_take(limit, now) is :wait(_) { return false }
  end = max(end, min(wanted.first + wanted.count, count))
  true
}
