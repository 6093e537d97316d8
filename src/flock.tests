import test_tabs { css }
import server/scenarios
import ./helpers { changing_flock, joined, set_zone, signed_in }
import ./main { play }

with scenarios

test "the keeper names the round, and its days follow their time zone" with test_tabs {
  play(() => {
    tab = signed_in("admin").open_tab("/")
    tab.click("Set your time zone, and say where to collect")
    expect tab.has_text(css("form"), "In UTC, today is Monday, March 1, 2027.")
    tab.type("Name of the round", "Hollin Hill Hens")
    tab.type("Time zone", "honol")
    tab.click("Pacific/Honolulu")
    tab.click("Save")
    expect tab.has_text(css("form"), "today is Sunday, February 28, 2027.")
    expect joined("ann").open_tab("/").texts(css(".brand")) == ["Hollin Hill Hens"]
  })
}

test "a made-up time zone is refused, and so is a change by a household" {
  play(() => {
    keeper = signed_in("admin")
    expect set_zone(keeper, "Narnia") fails e and e.message == "Choose a time zone from the list."
    renamed = changing_flock(keeper, it => { it.name = "Ann's now" })
    expect joined("ann").send(renamed) fails e and e.kind is :forbidden
  })
}

test "a price is saved exactly as it's typed, or else refused" with test_tabs {
  play(() => {
    keeper = signed_in("admin")
    tab = keeper.open_tab("/flock")
    expect tab.value("Price of a carton") == "0.00"
    accepted: List<(Text, Price)> = [("4", 4), ("0", 0), ("999.99", 999.99), ("4.5", 4.5)]
    for (typed, price) in accepted {
      tab.type("Price of a carton", typed)
      tab.click("Save")
      expect keeper.send(Server.flock.details()).price == price
    }

    for typed in ["4.505", "-1", "1000", "four", "1.000", "4,50", ""] {
      tab.type("Price of a carton", typed)
      tab.click("Save")
      expect tab.count(css(".field-error")) == 1
      expect keeper.send(Server.flock.details()).price == 4.5
    }
  })
}

test "the sign is any one to three characters" with test_tabs {
  play(() => {
    keeper = signed_in("admin")
    tab = keeper.open_tab("/flock")
    (typed, saved) = each(("€", "€"), ("zł ", "zł "), ("Euro", "$"), ("", "$"))
    tab.type("Currency sign", typed)
    tab.click("Save")
    expect keeper.send(Server.flock.details()).sign == saved
  })
}

test "a household can't set the price" {
  play(() => {
    raised = changing_flock(signed_in("admin"), it => { it.price = 9 })
    expect joined("ann").send(raised) fails e and e.kind is :forbidden
  })
}
