// Fills a page of a list whose items each take a while to work out.
import error
import tasks

// This is well within a request's 30 s.
const page_time = 10s

// `next` is the name of the page's last item, if there are more.
pub data Page<T> { items: List<T>, next: Text? }

// `names` are those of all the items that are still to be listed. The first may take all of the
// request's time, so that paging always gets further. The rest are left for the next page if they
// aren't done within `page_time`.
pub fn fill<T: Copy>(names: [Text], limit: Int, work: fn(Str) -> T fails error.Error) -> Page<T> {
  require limit >= 1

  first = names.first() else return Page { items: [], next: none }
  deadline = Clock.monotonic() + page_time
  var items: List<T> = [work(first)]
  tasks.limit_waits(max(deadline - Clock.monotonic(), 0s), () => {
    for name in names.first_items(limit)[1..] {
      item = work(name) catch failure {
        if tasks.is_canceled() { break }
        fail failure
      }

      items.push(item)
    }
  })

  Page { next: if items.size < names.size { names[items.size - 1] } else { none }, items }
}
