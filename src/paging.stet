// Fills a page of a list whose items each take a while to work out.
import error

// `next` is the name of the page's last item, if there are more.
pub data Page<T> { items: List<T>, next: Text? }

// `names` are those of all the items that are still to be listed.
pub fn fill<T: Copy>(names: [Text], limit: Int, work: fn(Str) -> T fails error.Error) -> Page<T> {
  require limit >= 1

  var items = List<T>()
  for name in names.first_items(limit) { items.push(work(name)) }

  Page { next: if items.size < names.size { names[items.size - 1] } else { none }, items }
}
