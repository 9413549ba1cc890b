import test_tabs { css }
import server/scenarios
import ./main { play }
import ./shed { settled_shed, shed_with_mobs }

with scenarios, test_tabs

// Mere has 120 ewes at $2.50 and 80 lambs at $2.15, and Tom has 90 and 60.
test "the boss sees a day's pay for everyone, a shearer their own, and the farmer none" {
  play(() => {
    shed = settled_shed()
    shed.enter(tom: "90 60 150")
    shown = css(".pay h2, .pay small, .pay strong")
    office = shed.boss.open_tab(shed.path())
    expect office.texts(shown)
      == ["Pay, once it's accepted", "200* sheep", "$472.00*", "150 sheep", "$354.00"]
    expect office.texts(css(".pay .key span")) == ["Grown sheep $2.50", "Lambs $2.15", "Rams $5.00"]

    shed.accept()
    expect shed.tom.open_tab(shed.path()).texts(shown) == ["Pay", "150 sheep", "$354.00"]
    expect shed.fay.open_tab(shed.path()).texts(shown).is_empty()
  })
}

test "a day with a blank or a conflict shows no pay" {
  play(() => {
    shed = shed_with_mobs()
    shed.enter(mere: each("120 ? ?", "120 80 199"), tom: "90 60 150")
    expect shed.day().pay.is_empty()
  })
}
