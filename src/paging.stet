// Fills a page of a list whose items each take a while to work out.
import error
import tasks

// This is well within a request's 30 s.
const page_time = 10s

// A route that calls `fill` needs this CPU limit. Once a request is past its limit, cutting off a
// read that has run for over 5 s ends the whole request with 503, and not just the read.
pub const cpu_limit = page_time + 2s

// `next` is the last name that the page has dealt with, if there are more.
pub data Page<T> { items: List<T>, next: Text? }

// `names` are those of all the items that are still to be listed, and `work` returns none for one
// that has since been removed. The first item may take all of the request's time, so that paging
// always gets further. The rest are left for the next page if they aren't done within `page_time`.
pub fn fill<T: Copy>(names: [Text], limit: Int, work: fn(Str) -> T? fails error.Error) -> Page<T> {
  require limit >= 1

  deadline = Clock.monotonic() + page_time
  var items = List<T>(), done = 0
  while done < names.size and items.is_empty() {
    if work(names[done]) is some(item) { items.push(item) }
    done += 1
  }

  tasks.limit_waits(max(deadline - Clock.monotonic(), 0s), () => {
    while done < names.size and items.size < limit {
      found = work(names[done]) catch failure {
        if tasks.is_canceled() { break }
        fail failure
      }

      if found is some(item) { items.push(item) }
      done += 1
    }
  })

  Page { items, next: if done < names.size { names[done - 1] } else { none } }
}
