// Searches for wheels that play as much of a phrase as some others do, and suit the wishes better.
import ../../rules/train { Train }
import ../request { Request, has_shape }
import ./explorer { Explorer, Terms, leads }
import ./other_misses

// Looks for wheels that rank better than `start`, and returns that if it finds none.
pub fn better(request: Request, start: Train) -> Train {
  proved require has_shape(start, request)
  claim has_shape(result, request)

  var search = Explorer(request, start, request.rank(start), Terms { steady_pass: 1, seed: 1 })
  guides = other_misses.guides(request, start)

  // The first guide may have gained a note.
  if guides.first() is some(first) { search.consider(first) }
  search.follow(leads(request, guides))
  search.best
}
