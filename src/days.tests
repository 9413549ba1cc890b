import test_tabs { css, open_tab }
import server/scenarios
import ./account { join_by_form, signed_in }
import ./main { play }

with scenarios, test_tabs

test "a new crew has no days" {
  play(() => {
    expect signed_in("boss").open_tab("/").is_visible("No shearing days yet")
  })
}

test "someone who has just joined is told to wait, and a sign-out clears every tab" {
  play(() => {
    tab = open_tab("/")
    join_by_form(tab, "ann")
    expect tab.texts(css("h1")) == ["Nearly there, ann"]
    open_tab("/account").click("Sign out")
    expect tab.is_visible("Sign in") and not tab.is_visible("Nearly there, ann")
  })
}
