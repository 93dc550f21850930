// Answers a press of either fit button, so the search begins here. Whatever ../propose comes up
// with, a wish never costs a note or alters a locked wheel.
import ../../rules/train { Train, adopt, exact_sum, keeps_locks, same_sizes }
import ../../rules/wheel { Beat }
import ../../rules/wishes { Wishes, meets_length, meets_range }
import ../propose/new_tune_search
import ../propose/wish_search
import ../request { Request, has_shape }
import ./fit { fit, no_tooth_betters, touch_up }

// What Fit the wheels gives.
pub fn best(request: Request) -> Train {
  spec without_wishes = fit(request.train, request.phrase, request.sizes)
  claim is_fit(result, request)
  claim if request.wishes == Wishes {} { result == without_wishes }
  claim request.rank(result) <= request.rank(without_wishes)
  claim never panics except ["deep recursion"]
  claim terminates

  plain = fit(request.train, request.phrase, request.sizes)
  if request.wishes == Wishes {} { return plain }

  start = better_of(touch_up(request.train, request.phrase), plain, request)
  better_of(start, finish(wish_search.better(request, start), request), request)
}

// What Another fit gives, after the tunes of these trains. It's none if no new tune is found.
pub fn another(request: Request, given: [Train]) -> Train? {
  spec usual = best(request)
  claim if result is some(found) { is_fit(found, request) }
  claim if result is some(found) {
    sounds_different(found, request.train)
      and every train in given { sounds_different(found, train) }
  }

  claim if result is some(found) {
    request.phrase.misses(found).size <= request.phrase.misses(usual).size
      and (meets_range(found, request.wishes) or not meets_range(usual, request.wishes))
      and (meets_length(found, request.wishes) or not meets_length(usual, request.wishes))
  }

  claim never panics except ["deep recursion"]
  claim terminates

  heard = given + [request.train]
  fitted = best(request)
  if is_new(fitted, heard) { return fitted }

  other = finish(new_tune_search.another(request, fitted, heard), request)
  will_do = is_new(other, heard) and request.rank(other).can_replace(request.rank(fitted))
  if will_do { other } else { none }
}

fn is_new(train: Train, heard: [Train]) -> Bool {
  claim if result {
    every other in heard { sounds_different(train, other) }
  }

  signature = train.signature()
  heard.all(other => other.signature() != signature)
}

fn finish(proposal: Train, request: Request) -> Train {
  proved require has_shape(proposal, request)
  claim keeps_locks(request.train, result) and has_shape(result, request)

  touch_up(adopt(request.train, proposal), request.phrase)
}

// The first wins a tie.
fn better_of(first: Train, second: Train, request: Request) -> Train {
  if request.rank(second) < request.rank(first) { second } else { first }
}

// The rules that every fit keeps.
spec fn is_fit(fitted: Train, request: Request) -> Bool {
  Request { train, phrase, sizes, .. } = request
  keeps_locks(train, fitted)
    and (sizes == :chosen or same_sizes(train, fitted))
    and phrase.misses(fitted).size <= phrase.misses(fit(train, phrase, sizes)).size
    and no_tooth_betters(fitted, phrase)
    and (is_perfect(fitted, request) or not is_perfect(train, request))
}

spec fn sounds_different(one: Train, other: Train) -> Bool {
  any beat: Beat { exact_sum(one.wheels, beat) != exact_sum(other.wheels, beat) }
}

spec fn is_perfect(train: Train, request: Request) -> Bool {
  request.phrase.misses(train).is_empty()
    and meets_range(train, request.wishes)
    and meets_length(train, request.wishes)
}
