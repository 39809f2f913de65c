import test_tabs { css }
import server/scenarios
import ./busy_shop { busy }
import ./main { play }

test "jobs are listed latest first, and can be searched, filtered, sorted and paged"
    with scenarios, test_tabs {
  play(() => {
    tab = busy().open_tab("/jobs?search=fire")
    expect tab.texts(css("tbody tr"))
      == ["Station 9 tees Fire Department Feb 20, 2027 Printed #1001"]
    expect tab.count(css(".ink-dot")) == 2
    for (query, numbers) in [
      ("", "#1004 #1008 #1007 #1005 #1006 #1003 #1002 #1001"),
      ("search=1005", "#1005"),
      ("search=club&filter=status:open", "#1008"),
      ("filter=status:printed&sort=name", "#1003 #1001 #1002"),
      ("filter=status:printed&sort=customer", "#1002 #1001 #1003"),
      ("sort=number&page=2&page_size=3", "#1004 #1005 #1006"),
    ] {
      tab.visit("/jobs?{query}")
      expect tab.texts(css("tbody td:last-child")).join(" ") == numbers
    }
  })
}
