// Keeps a shopping listing in a heap. The shipping notices and size tables repeat, and the titles
// don't, so the heap stops searching those. In a second listing the repeats begin too late, and a
// sweep rescues it.
import twinheap { Handle, Kind, TwinHeap }

data Product { title: Handle, notice: Handle, sizes: Handle }

fn notice(number: Int) -> Text {
  "Ships in {2 + number % 3} days. Returns are free for a month, in the original packaging."
}

fn size_table(number: Int) -> Text {
  var table = ""
  for step, name in ["XS", "S", "M", "L", "XL"] {
    chest = 80 + number % 20 + 6 * step
    table.add("{name}: chest {chest} cm, waist {chest - 14} cm\n")
  }

  table
}

fn print_report(heap: TwinHeap, name: Str, kind: Kind) {
  report = heap.report(kind)
  balance = report.stopped_at else report.balance
  verdict = if report.is_worth_searching() { "worth searching" } else { "stopped" }
  Console.print(
    "{name}: {balance.saved.with_commas()} bytes saved for an index of "
      + "{balance.overhead.with_commas()}, {verdict} after {report.searches.with_commas()} blocks"
  )
}

fn show_sharing() {
  var heap = TwinHeap.new(1 << 20)
  titles = heap.add_kind()
  notices = heap.add_kind()
  size_tables = heap.add_kind()
  listing = List.filled_by(10_000, number => Product {
    title: heap.store(titles, "Linen shirt no. {number}"),
    notice: heap.store(notices, notice(number)),
    sizes: heap.store(size_tables, size_table(number)),
  })

  print_report(heap, "Titles", titles)
  print_report(heap, "Notices", notices)
  print_report(heap, "Size tables", size_tables)

  // One product is delayed. The others that shared its notice aren't.
  heap.writable(listing[0].notice)["Ships in ".size] = '9'
  heap.seal(listing[0].notice)
  for product in [listing[0], listing[3]] {
    title = heap.bytes(product.title).utf8_lossy()
    (promise, _) = heap.bytes(product.notice).cut('.')
    holders = heap.holders(product.notice).with_noun("holder", "holders")
    Console.print("{title}: {promise.utf8_lossy()} ({holders})")
  }
}

// Each of 1,000 brands has its own size table, so the kind stops just as they begin to repeat.
fn show_rescue() {
  var heap = TwinHeap.new(1 << 22)
  room = heap.free_bytes()
  brand_tables = heap.add_kind()
  for number in 0..10_000 {
    brand = number % 1000
    _ = heap.store(brand_tables, "Brand {brand}\n{size_table(brand)}")
  }

  print_report(heap, "Brands' tables", brand_tables)
  found = heap.survey(brand_tables)
  Console.print(
    "{heap.report(brand_tables).unindexed.with_commas()} blocks are unindexed, and a sweep would "
      + "free {found.freed_blocks.with_commas()} of them, or {found.freed_room.with_commas()} bytes"
  )

  used = room - heap.free_bytes()
  _ = heap.sweep(brand_tables)
  Console.print(
    "Swept from {used.with_commas()} bytes to {(room - heap.free_bytes()).with_commas()}"
  )
  print_report(heap, "Brands' tables", brand_tables)
}

fn main() {
  show_sharing()
  show_rescue()
}
