import test_tabs { css }
import server/scenarios
import ./account { joined, signed_in }
import ./helpers { pick_dodo, write_proposal }
import ./main { play }

with scenarios

// This follows the example in README.md, so change the two together.
test "2 g of dodo bone goes from the sample collection to a recorded cut" with test_tabs {
  set_time_limit(2m)
  play(() => {
    admin = signed_in("admin").open_tab("/")
    admin.click("Collection")
    admin.click("Load a sample collection")

    ann = joined("ann").open_tab("/")
    ann.click("Ask")
    pick_dodo(ann)
    ann.type("Amount in grams", "2")
    expect ann.texts(css(".able a, .able .mark")) == ["AV-1866.4", "Best choice", "AV-1866.7"]
    expect ann.texts(css(".too-small a")) == ["AV-1866.12", "AV-1889.3"]
    expect ann.texts(css(".outcome")) == [
      "39.2 g would remain, against a reserve of 38 g.",
      "26.6 g would remain, against a reserve of 26 g.",
      "It has 1.2 g to spare, which is 0.8 g short.",
      "It has 0.4 g to spare, which is 1.6 g short.",
    ]

    expect ann.count(css(".substitutes")) == 0
    write_proposal(ann)
    ann.click("Send to the curator")

    admin.visit("/")
    admin.click(css("#to-decide a"))
    admin.click("Choose AV-1866.4")
    admin.click("Approve")
    expect admin.is_visible("2 g is set aside")
    admin.click("Record the cut")
    admin.click("Save the cut")
    expect admin.is_visible("2 g was cut")
      and admin.has_text(css(".granted"), "It weighs 39.2 g now")
    admin.visit("/specimens?search=AV-1866")
    expect admin.texts(css("tbody a, tbody .preciousness"))
      == ["AV-1866.4", "Broken", "AV-1866.7", "Last intact", "AV-1866.12", "Broken"]
  })
}
