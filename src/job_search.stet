// Every job there has been, a page at a time. This is how an old one is found for a repeat order.
import fields
import text_search
import time
import extra/data_table { Query, ServerPage }
import extra/text_order
import server/backend { User }
import ../share/orders { Status }
import ./rows { Job }
import ./state { State }

pub data ListedJob {
  number: Int,
  name: Text,
  customer: Text,
  date: time.Date,
  swatches: List<Text>,
  status: Status,
}

pub ListedJob is fields.Fields

fn listed(number: Int, job: Job) -> ListedJob {
  order = job.order
  swatches = order.inks.map(ink => Text(ink.swatch))
  ListedJob {
    number,
    name: order.name,
    customer: order.customer,
    date: order.date,
    swatches,
    status: job.status,
  }
}

export query find(_user: User, db: State, query: Query) -> ServerPage<ListedJob> {
  (words, statuses) = (query.search_words(), query.filter_values("status"))
  var found = db.jobs.all().map(row => listed(row.key(), row.value()))
  found.retain(job => statuses.is_empty() or statuses.has(job.status.name))
  found.retain(
    job => words.all(word => text_search.contains("#{job.number} {job.name} {job.customer}", word))
  )

  sort = query.order("-date")
  match sort.field {
    "name" => text_order.sort_by(edit found, job => job.name)
    "customer" => text_order.sort_by(edit found, job => job.customer)
    "date" => found.sort_by(job => job.date)
    "status" => found.sort_by(job => Int(job.status))
    else => {}  // They're already in the order of their numbers.
  }

  if sort.is_descending { found.reverse() }
  query.page_of(found)
}
