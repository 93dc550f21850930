// Answers a request to fit. The search for the wishes only proposes, and this file decides, so
// whatever it comes up with, a wish never costs a note or alters a locked wheel.
import ./fit { adopt, fit, keeps_locks, no_tooth_betters, touch_up }
import ./request { Request }
import ./steering
import ./train { Train, same_sizes }
import ./wishes { Wishes, meets_length, meets_range }

// What Fit the wheels gives.
pub fn best(request: Request) -> Train {
  spec without_wishes = fit(request.train, request.phrase, request.sizes)
  claim is_fit(result, request)
  claim if request.wishes == Wishes {} { result == without_wishes }
  claim request.rank(result) <= request.rank(without_wishes)
  claim never panics except ["deep recursion"]
  claim terminates

  plain = fit(request.train, request.phrase, request.sizes)
  if request.wishes == Wishes {} { return plain }

  start = better_of(touch_up(request.train, request.phrase), plain, request)
  proposal = adopt(request.train, steering.better(request, start))
  better_of(start, touch_up(proposal, request.phrase), request)
}

// The first wins a tie.
fn better_of(first: Train, second: Train, request: Request) -> Train {
  if request.rank(second) < request.rank(first) { second } else { first }
}

// The rules that every fit keeps.
spec fn is_fit(fitted: Train, request: Request) -> Bool {
  Request { train, phrase, sizes, .. } = request
  keeps_locks(train, fitted)
    and (sizes == :chosen or same_sizes(train, fitted))
    and phrase.misses(fitted).size <= phrase.misses(fit(train, phrase, sizes)).size
    and no_tooth_betters(fitted, phrase)
    and (is_perfect(fitted, request) or not is_perfect(train, request))
}

spec fn is_perfect(train: Train, request: Request) -> Bool {
  request.phrase.misses(train).is_empty()
    and meets_range(train, request.wishes)
    and meets_length(train, request.wishes)
}
