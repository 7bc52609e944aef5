// Prints the report of a search: in one write if it's short, and with every core's help if not.
import cores
import tasks
import ./catalog { Catalog }
import ./closing { Watch }
import ./listing { Listing }
import ./output { OutputLost, print }
import ./report { Census, Report }

pub fn print_report(
  report: Report,
  catalog: Catalog,
  census: Census?,
  is_brief: Bool,
  watch: Watch,
) {
  // Whether the listing is short or long, the first thing printed says how the search ended.
  claim before print(text) { report.is_announced_by(text) or print returned _ }
  claim if succeeds {
    any print(text) returned _ { report.is_closed_by(text) }
  }

  // A list never gets its ending after output was lost, or after a signal broke it off.
  claim before Report.ending(_) { print never failed and Report.broken_off never called }
  claim never uses Report.ending except [ending_after]

  listing = Listing.new(report.largest.archives, report.largest.count)
  opening = report.opening(census)
  if listing.is_short() {
    print_at_once(opening, listing, report, catalog, is_brief)
  } else {
    print(opening)
    print_in_batches(listing, report, catalog, is_brief, watch)
  }
}

fn print_at_once(
  take opening: Text,
  take listing: Listing,
  report: Report,
  catalog: Catalog,
  is_brief: Bool,
) {
  proved require listing.count == report.largest.count

  var text = opening.into_bytes()
  while listing.next(report.largest.archives) is some(batch) {
    report.describe(batch, catalog, is_brief, edit text)
  }

  text.extend(ending_after(listing, report))
  print(text)
}

// Only one core can write at a time, so the others sort, check and word the batches to come. After
// a signal, it closes the list with a line that says how far it got.
fn print_in_batches(
  take listing: Listing,
  report: Report,
  catalog: Catalog,
  is_brief: Bool,
  watch: Watch,
) {
  proved require listing.count == report.largest.count

  archives = report.largest.archives
  with Spares = SpareBuffers {} {
    (_, finished) = cores.fold_stream(
      listing,
      (edit source) => source.next(archives, pause: () => { _ = tasks.yield_now() }),
      :in_order,
      (),
      batch => {
        var text = Spares.borrow()
        report.describe(batch, catalog, is_brief, edit text)
        (batch.rank, text)
      },
      (edit _, take described) => {
        (rank, text) = take described
        if watch.has_seen_signal() {
          print(report.broken_off(listed: rank))
          fail OutputLost { message: "the output is incomplete: a signal stopped it" }
        }

        print(text)
        Spares.give_back(text)
      },
    )
    print(ending_after(finished, report))
  }
}

fn ending_after(listing: Listing, report: Report) -> Text {
  proved require listing.rank == report.largest.count

  report.ending()
}

// The allocator would keep a freed buffer for the core that printed it, and not one that needs it.
locked port Spares = SpareBuffers { borrow, give_back }

type SpareBuffers { buffers: List<List<u8>> = [] }

fn SpareBuffers.borrow(edit self) -> List<u8> {
  var buffer = @buffers.pop() else []
  buffer.reserve(1 << 20)  // Room that's never written to takes no memory, and saves growing.
  buffer
}

fn SpareBuffers.give_back(edit self, take buffer: List<u8>) {
  buffer.clear()
  @buffers.push(buffer)
}
