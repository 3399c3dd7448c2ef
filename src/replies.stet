// Words the replies. reports.stet words the lines of a listing.
import server/store { Page }
import ./events { Remark }
import ./filings { FilingNumber }
import ./rejection { Rejection }

pub const ok = "OK\n"
pub const down = "ERR down\n"

pub fn rejected(reason: Rejection) -> Text { "ERR {reason.name}\n" }

// This has a line for each event of a batch.
pub fn acknowledgments(batch: [List<Remark>]) -> Text {
  batch.map(remarks => acknowledgment(remarks)).join("")
}

fn acknowledgment(remarks: [Remark]) -> Text {
  "OK{remarks.map(remark => " {remark.name}").join("")}\n"
}

pub fn filing_opened(number: FilingNumber) -> Text { "OK filing={number}\n" }

pub fn filing_closed(is_new: Bool) -> Text {
  if is_new { ok } else { "OK repeat\n" }
}

pub fn listing(page: Page<Text>) -> Text {
  count = page.items.size
  var text = if page.next is some(cursor) { "MORE {count} {cursor}\n" } else { "OK {count}\n" }
  for line in page.items { text.add("{line}\n") }

  text
}
