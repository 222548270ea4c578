// A small agency in a busy week, for the page's tests and for screenshots.
import server/scenarios { TestClient }
import ./days_off
import ./helpers { book, march, new_manager, new_performer, offer_job }

pub data Agency { mori: TestClient, sato: TestClient, luna: TestClient, kai: TestClient }

// Luna's limit is 14, and Kai's is 10. Their accepted points in March are:
//
//            1   2   3   4   5   6   7   8   9
//     Luna   2   .   8   4   .  off  .   6   .
//     Kai    .   6   .   .   3   .   .   .   .
//
// Luna has two proposals, of which the one on March 5 doesn't fit. Kai has one, which does.
pub fn busy_week() -> Agency {
  (mori, sato) = (new_manager("Mori"), new_manager("Sato"))
  (luna, kai) = (new_performer("Luna", 14), new_performer("Kai", 10))
  luna.send(Server.days_off.mark(march(6), march(6), "Throat clinic"))
  _ = book(mori, luna, 1, 2, title: "Monday morning chat")
  _ = book(mori, luna, 3, 2, kind: :karaoke, title: "City pop karaoke")
  _ = book(sato, luna, 4, 2, kind: :gaming, title: "Horror game collab")
  _ = book(sato, luna, 8, 2, kind: :voice_work, title: "Spring voice pack")
  _ = book(mori, kai, 2, 3, kind: :gaming, title: "Ranked ladder")
  _ = book(sato, kai, 5, 1, kind: :voice_work, title: "Drama CD pickups")
  _ = offer_job(sato, luna, 5, 1, kind: :song, title: "Debut single vocals")
  _ = offer_job(mori, luna, 7, 2, title: "Members' Q&A")
  _ = offer_job(mori, kai, 7, 1, kind: :karaoke, title: "Acoustic night")
  Agency { mori, sato, luna, kai }
}
