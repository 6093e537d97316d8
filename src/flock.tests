import test_tabs { css }
import server/scenarios
import ./account { joined, signed_in }
import ./main { play }

with scenarios

test "the keeper names the round, and its days follow their time zone" with test_tabs {
  play(() => {
    tab = signed_in("admin").open_tab("/")
    tab.click("Set your time zone, and say where to collect")
    expect tab.has_text(css("form"), "In UTC, today is Monday, March 1, 2027.")
    tab.type("Name of the round", "Hollin Hill Hens")
    tab.type("Time zone", "honol")
    tab.click("Pacific/Honolulu")
    tab.click("Save")
    expect tab.has_text(css("form"), "today is Sunday, February 28, 2027.")
    expect joined("ann").open_tab("/").texts(css(".brand")) == ["Hollin Hill Hens"]
  })
}

test "a made-up time zone is refused, and so is a change by a household" {
  play(() => {
    keeper = signed_in("admin")
    saved = keeper.send(Server.flock.details())
    moved = Edit.of(saved, FlockDetails { ..saved, zone: "Narnia" })
    expect keeper.send(Server.flock.update(moved)) fails e
      and e.message == "Choose a time zone from the list."
    renamed = Edit.of(saved, FlockDetails { ..saved, name: "Ann's now" })
    expect joined("ann").send(Server.flock.update(renamed)) fails e and e.kind is :forbidden
  })
}
