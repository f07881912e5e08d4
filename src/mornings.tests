import test_tabs { css }
import server/scenarios { anonymous }
import ./account { joined, signed_in }
import ./main { play }

with scenarios

test "a leader plans mornings, which are listed with the latest first" with test_tabs {
  play(() => {
    tab = signed_in("admin").open_tab("/")
    expect tab.is_visible("No mornings yet")
    for date in ["2027-03-02", "2027-03-04", "2027-03-03"] {
      tab.click("Plan a morning")
      tab.type("Date", date)
      tab.type("Site", "Maromizaha")
      tab.click("Create morning")
      expect tab.texts(css("h1")) == ["Maromizaha"]
      tab.click("Mornings")
    }

    expect tab.texts(css(".mornings time")) == ["Mar 4, 2027", "Mar 3, 2027", "Mar 2, 2027"]
  })
}

test "a listener or a visitor can't plan a morning" with test_tabs {
  play(() => {
    ann = joined("ann")
    expect not ann.open_tab("/").is_visible("Plan a morning")
    details = Details { date: time.Date { year: 2027, month: 3, day: 1 }, site: "Mantadia" }
    expect ann.send(Server.mornings.plan(details)) fails e and e.kind is :forbidden
    expect anonymous().send(Server.mornings.plan(details)) fails e and e.kind is :signed_out
  })
}
