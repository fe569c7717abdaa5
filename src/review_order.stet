// The order in which a case has to list the events of its reviews.
import ./events { Event }
import ./lines { Line }

// How far the latest review has got. It's over if there has been none.
type Progress = requested | accepted | over

const none_open = "no review is open"

// Fails at the first of a case's lines that's out of order.
pub fn check(body: [Line]) {
  claim succeeds == is_kept(body)
  claim if succeeds and has_request(body) { has_request_for_each_end(body) }

  has_any_request = body.any(line => Event.request.is_on(line))
  var review = Progress.over
  for at, line in body {
    invariant (review is not :over) == leaves_review_open(body[..at])
    invariant (review is :accepted) == (latest_review_key(body[..at]) == "late request accepted")

    // Only the open review's request is still without an end.
    invariant if has_any_request {
      has_request_for_each_end(body[..at])
        and count_ends(body[..at]) + Int(review is not :over) == count_requests(body[..at])
    }

    event = events.find(line) else continue
    match event {
      :request => {
        if review is not :over { fail line.mistake("a review is already open") }
        review = :requested
      }
      :acceptance => {
        if review is :over { fail line.mistake(none_open) }
        if review is :accepted { fail line.mistake("the request has already been accepted") }
        review = :accepted
      }
      :withdrawal => {
        if review is :over { fail line.mistake(none_open) }
        review = :over
      }
      :outcome => {
        // In a case that records no request, each outcome is a whole review.
        if review is :over and has_any_request {
          fail line.mistake("{none_open} (each outcome needs its own request above it)")
        }

        review = :over
      }
      :decision | :extension_until | :extension_by | :appeal => {}
    }
  }
}

pub spec fn is_kept(body: [Line]) -> Bool {
  every at, line in body {
    match line.key {
      "review requested" => not leaves_review_open(body[..at])
      "late request accepted" => latest_review_key(body[..at]) == "review requested"
      "review withdrawn" => leaves_review_open(body[..at])
      else => if is_outcome(line) and has_request(body) { leaves_review_open(body[..at]) }
    }
  }
}

// Says that, reading from the top, the reviews that have ended never outnumber the requests.
pub spec fn has_request_for_each_end(body: [Line]) -> Bool {
  every size in 0..=body.size { count_ends(body[..size]) <= count_requests(body[..size]) }
}

spec fn count_ends(body: [Line]) -> Int {
  body.count(line => is_outcome(line) or line.key == "review withdrawn")
}

spec fn count_requests(body: [Line]) -> Int { body.count(line => line.key == "review requested") }

pub spec fn has_request(body: [Line]) -> Bool {
  any line in body { line.key == "review requested" }
}

spec fn is_outcome(line: Line) -> Bool { line.key.starts_with("review outcome sent by ") }

spec fn leaves_review_open(above: [Line]) -> Bool {
  latest_review_key(above) is "review requested" | "late request accepted"
}

spec fn latest_review_key(above: [Line]) -> Str {
  last = above.last() else return ""
  is_review = last.key is "review requested" | "late request accepted" | "review withdrawn"
    or is_outcome(last)
  if is_review { last.key } else { latest_review_key(above[..above.size - 1]) }
}
