// What becomes of figures that were typed and not sent, when their page is left and opened again.
import test_tabs { BrowserTab, css }
import server/scenarios { TestClient, wait }
import ./main { play }
import ./shed { linked_days, Shed, shed_with_mobs }

with scenarios, test_tabs

type Way = reload | back | closed_tab

// Returns the tab that has the day open afterward.
fn come_back(shed: Shed, person: TestClient, tab: BrowserTab, way: Way) -> BrowserTab {
  match way {
    :reload => tab.reload()
    :back => {
      tab.click("Days")
      tab.back()
    }
    :closed_tab => {
      tab.close()
      return person.open_tab(shed.path())
    }
  }

  tab
}

fn is_quoted(tab: BrowserTab, typed: Str) -> Bool {
  notice = tab.texts(css("#notices")).join(" ")
  notice.contains("This page has changed") and notice.contains("“{typed}”")
}

// The page may or may not have heard of a change by the time that it's left.
const delays = [0s, 15s]

test "a size that was typed before its mob's links changed isn't saved after the page is left" {
  play(() => {
    (monday, tuesday) = linked_days()
    monday.settle_monday()
    (was_linked, stale, right) = each((true, "670", "290"), (false, "600", "670"))
    if not was_linked { tuesday.link(tuesday.boss, none) }
    tuesday.enter(mere: "150 ?")
    first = tuesday.fay.open_tab(tuesday.path())
    first.type("Ewes", stale)
    tuesday.link(tuesday.boss, if was_linked { none } else { monday })
    wait(each(delays))

    tab = come_back(tuesday, tuesday.fay, first, each(Way.all))
    tab.click("Save sizes")
    expect tuesday.day().sizes[0].sheep is none and tuesday.counts() == "150 ?"
    expect is_quoted(tab, stale) and tab.has_text(css("body"), "Look again")
    expect not tab.is_visible("Your mob sizes are on the sheet.")
    tab.type("Ewes", right)
    tab.click("Save sizes")
    expect tuesday.counts() == "150 140*"
  })
}

fn type_tally(tab: BrowserTab) {
  tab.type("Ewes", "120")
  tab.type("Lambs", "80")
}

test "counts that were typed before the mobs changed aren't saved after the page is left" {
  play(() => {
    shed = shed_with_mobs()
    first = shed.mere.open_tab(shed.path())
    type_tally(first)
    if each(true, false) {
      shed.edit_mob(shed.fay, 0, "Ewes", :lambs)
    } else {
      _ = shed.add_mob("Rams", :rams)
    }

    wait(each(delays))
    tab = come_back(shed, shed.mere, first, each(Way.all))
    tab.click("Hand in tally")
    expect shed.counts().starts_with("? ? ")
    expect is_quoted(tab, "120 80") and tab.has_text(css("body"), "Look again")
    expect not tab.is_visible("Your tally is on the sheet.")
    type_tally(tab)
    tab.click("Hand in tally")
    expect shed.counts().starts_with("120 80 ")
  })
}

test "counts come back and are saved if only someone else's tally has come in" {
  play(() => {
    shed = shed_with_mobs()
    first = shed.mere.open_tab(shed.path())
    type_tally(first)
    shed.enter(tom: "90 60 150")
    wait(each(delays))
    tab = come_back(shed, shed.mere, first, each(Way.all))
    expect (tab.value("Ewes"), tab.value("Lambs")) == ("120", "80")
    tab.click("Hand in tally")
    expect shed.counts() == "120 80 90 60"
  })
}

test "a correction comes back after a tally has been handed in" {
  play(() => {
    shed = shed_with_mobs()
    first = shed.mere.open_tab(shed.path())
    type_tally(first)
    first.click("Hand in tally")
    first.type("Ewes", "125")
    come_back(shed, shed.mere, first, each(Way.all)).click("Hand in tally")
    expect shed.counts() == "125 80 ? ?"
  })
}
