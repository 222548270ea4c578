// A small agency in a busy week, for the page's tests and for screenshots.
import server/scenarios { TestClient }
import ../share/scoring { Kind }
import ./days_off
import ./helpers { accept_job, id_of, new_manager, new_performer }
import ./job { Terms }
import ./main { march }
import ./proposals

pub data Agency { mori: TestClient, sato: TestClient, luna: TestClient, kai: TestClient }

// Luna's limit is 14, and Kai's is 10. Their accepted points in March are:
//
//            1   2   3   4   5   6   7   8   9
//     Luna   2   .   8   4   .  off  .   6   .
//     Kai    .   6   .   .   3   .   .   .   .
//
// Luna has two proposals, of which the one on March 5 doesn't fit. Kai has one, which does.
pub fn busy_week() -> Agency {
  (mori, sato) = (new_manager("Mori"), new_manager("Sato"))
  (luna, kai) = (new_performer("Luna", 14), new_performer("Kai", 10))
  luna.send(Server.days_off.mark(march(6), march(6), "Throat clinic"))
  accept_job(luna, offer(mori, luna, "Monday morning chat", 1, :chat, 2))
  accept_job(luna, offer(mori, luna, "City pop karaoke", 3, :karaoke, 2))
  accept_job(luna, offer(sato, luna, "Horror game collab", 4, :gaming, 2))
  accept_job(luna, offer(sato, luna, "Spring voice pack", 8, :voice_work, 2))
  accept_job(kai, offer(mori, kai, "Ranked ladder", 2, :gaming, 3))
  accept_job(kai, offer(sato, kai, "Drama CD pickups", 5, :voice_work, 1))
  _ = offer(sato, luna, "Debut single vocals", 5, :song, 1)
  _ = offer(mori, luna, "Members' Q&A", 7, :chat, 2)
  _ = offer(mori, kai, "Acoustic night", 7, :karaoke, 1)
  Agency { mori, sato, luna, kai }
}

pub fn offer(
  manager: TestClient,
  performer: TestClient,
  title: Str,
  day: Int,
  kind: Kind,
  hours: Int,
) -> Text {
  terms = Terms { title, date: march(day), kind, hours, extra: 0, brief: "" }
  manager.send(Server.proposals.propose(id_of(performer), terms))
}
