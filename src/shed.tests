// The people and the day that most scenes start from.
import calls { Edit }
import time
import server/scenarios { TestClient }
import ../share/rates { Kind, Rates }
import ./account { signed_in }
import ./mobs
import ./people { invited }
import ./setup { Setup }

// Mere and Tom are shearing today at Glenorchy, which is Fay's farm.
pub data Shed {
  boss: TestClient,
  fay: TestClient,
  mere: TestClient,
  tom: TestClient,
  setup: Setup,
  day_id: Text,
}

// Every scene starts on the first of March.
pub fn march(day: Int) -> time.Date { time.Date.of(2027, 3, day) else panic("that's no date") }

pub fn open_shed() -> Shed {
  (fay, fay_id) = invited("Fay", :farmer)
  ((mere, mere_id), (tom, tom_id)) = (invited("Mere", :shearer), invited("Tom", :shearer))
  setup = Setup {
    date: march(1),
    farm: "Glenorchy",
    farmer_id: fay_id,
    shearers: [mere_id, tom_id],
    rates: Rates { sheep: 2.50, lambs: 2.15, rams: 5.00 },
  }

  boss = signed_in("boss")
  day_id = boss.send(Server.setup.create(setup))
  Shed { boss, fay, mere, tom, setup, day_id }
}

pub fn Shed.path(self) -> Text { "/days/{@day_id}" }

pub fn Shed.set_up(self, changed: Setup) {
  saved = @boss.send(Server.setup.of_day(@day_id))
  _ = @boss.send(Server.setup.update(@day_id, Edit.of(saved, changed)))
}

pub fn Shed.add_mob(self, name: Str, kind: Kind = :sheep) -> Text {
  @fay.send(Server.mobs.add(@day_id, mobs.Details { name, kind }))
}
