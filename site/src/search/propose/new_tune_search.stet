// Searches for wheels that do as much as some others do, and make a new tune.
import ../../rules/train { Train, max_note }
import ../request { Rank, Request, has_shape }
import ./explorer { Explorer, Lead, Terms, leads }
import ./other_misses

// Another fit has had to work out the usual one first, so once it has a tune it doesn't look for
// long.
const work_after_find = 25_000

// Looks for wheels that can replace `fitted`, and play none of the tunes that have been heard. It
// returns `fitted` if it finds none.
pub fn another(request: Request, fitted: Train, heard: [Train]) -> Train {
  proved require has_shape(fitted, request)
  claim has_shape(result, request)

  usual = request.rank(fitted)
  terms = Terms {
    must_meet_range: usual.steps_outside == 0,
    must_meet_length: usual.beats_short == 0,
    heard: Set.of(heard.map(train => train.signature())),
    work_after_find,
    // The first pass starts at random, so that more than a tooth may change.
    steady_pass: 2,
    seed: heard.size,
  }

  // No tune is this far outside a range, so the first that misses no more notes is the best so far.
  var search = Explorer(request, fitted, Rank { ..usual, steps_outside: max_note + 1 }, terms)

  // What's known to work comes first.
  surest = Lead { blank: fitted, guide: fitted }
  guides = other_misses.guides(request, fitted).sorted_by(guide => guide != fitted)
  search.follow([surest] + leads(request, guides))
  search.best
}
