// Why sorting a shelf by a list of its positions loses no page.
part of library

proof fn reordering_keeps_pages(pages: [Page], order: [Int]) {
  require order.size == pages.size, order.all_distinct(at => at)
  require every at in order { 0 <= at < pages.size }, every at in 0..pages.size { order.has(at) }
  claim is_permutation(order.map(at => pages[at]), pages)

  if pages.first() is some(first) {
    unsorted = range_list(0, pages.size)
    prove every at in 0..pages.size { order.count_of(at) == 1 and unsorted.count_of(at) == 1 }

    permutation_map(order, unsorted, at => pages.get(at) else first)
    prove order.map(at => pages.get(at) else first) == order.map(at => pages[at])
    prove unsorted.map(at => pages.get(at) else first) == pages
  }
}
