import tasks

const request_time_limit = 30s

// As a read of the store does, this fails if its deadline passes.
fn work_for(time: Duration) {
  if tasks.sleep(time) is not :woke { fail error.unavailable() }
}

// Any one item can be worked out within a request's time.
const work_times = [0s, 100ms, 3s, 9s, 29s]

type WorkTime = Int where 0 <= it < work_times.size
type Limit = Int where 1 <= it <= 50

test "however long each item takes, the pages come in time and have each item once" (
  times: List<WorkTime>,
  limit: Limit,
) {
  names = List.filled_by(times.size, at => "{at}")
  var seen = List<Text>()
  loop {
    page = tasks.limit_waits(request_time_limit, () => fill(names[seen.size..], limit, name => {
      work_for(work_times[times[names.find(name) else panic("it was listed")]])
      some(Text(name))
    }))

    expect page.items.size <= limit
    seen.extend(page.items)
    if page.next is none { break }
    expect page.next == page.items.last()
  }

  expect seen == names
}

test "a page is cut short only for lack of time" {
  names: List<Text> = ["a", "b", "c", "d", "e"]
  (time, listed) = each((2s, 4), (3s, 3), (11s, 1))
  expect fill(names, 4, _ => some(work_for(time))).items.size == listed

  broken = each("a", "c")
  expect fill(names, 4, name => {
    if name == broken { fail error.unavailable() }
    some(Text(name))
  }) fails error.Error { status: 503, .. }
}

// An item without a time is removed after its name is read.
test "whichever items are removed, the pages come in time and have each of the others once" (
  times: List<WorkTime?>,
  limit: Limit,
) {
  names = List.filled_by(times.size, at => "{at}")
  var seen = List<Int>(), from = 0
  loop {
    page = tasks.limit_waits(request_time_limit, () => fill(names[from..], limit, name => {
      at = names.find(name) else panic("it was listed")
      work_for(work_times[try times[at]])
      some(Int(at))
    }))

    expect page.items.size <= limit
    seen.extend(page.items)
    last = page.next else break
    expect not page.items.is_empty()
    from = 1 + (names.find(last) else panic("it was listed"))
  }

  expect seen == List.filled_by(times.size, at => Int(at)).filter(at => times[at] is not none)
}

test "a removed item takes up no room on its page" {
  names: List<Text> = ["a", "b", "c", "d"]
  removed = each("a", "b", "c")
  page = fill(names, 2, name => if name == removed { none } else { some(Text(name)) })
  expect page.items == names.filter(name => name != removed).first_items(2)
  expect page.next == page.items.last()
}
