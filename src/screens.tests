import test_tabs
import server/scenarios { anonymous }
import ./account { signed_in }
import ./main { play }

test "a new shop has no screens, and a visitor can't ask for them" with scenarios, test_tabs {
  play(() => {
    expect signed_in("admin").open_tab("/").is_visible("There are no screens yet.")
    expect anonymous().send(Server.screens.list()) fails e and e.kind is :signed_out
  })
}
