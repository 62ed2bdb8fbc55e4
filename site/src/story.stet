// The narration. A chapter stays up until the next one, so it only says what stays true that long.
import ./calendar { Minute, april, march }
import ./history
import ./replay { Snapshot }
import ./season { Pick }

pub type Tone = calm | uneasy | bad

// `subject` is the server that's worth a closer look.
pub data Chapter {
  key at: Minute,
  title: Text,
  text: Text,
  tone: Tone = :calm,
  subject: Pick? = none,
}

pub const your_turn = april(26, 0)

// The server that's left for the audience to save.
const loose_end = season.find("cdn-4") else panic("the season has no cdn-4")

// Its words depend on what they did, so `chapter_at` fills them in.
const thursday = Chapter {
  at: season.scripts[loose_end.site].first_expiry,
  title: "Thursday",
  text: "",
  subject: loose_end,
}

pub const chapters: List<Chapter> = [
  Chapter {
    at: 0,
    title: "Five sites, sixteen servers",
    text: "Each ribbon is a certificate, and each owl is a server that's serving it. If today's "
      + "line reaches the end of a ribbon, any owl still on it goes down. Press Play.",
  },
  Chapter {
    at: march(2, 15),
    title: "A fresh ribbon",
    text: "www was renewed, and that by itself moved nobody. A server needs the new file copied "
      + "to it, and then a reload. Only then does it hop.",
    subject: season.find("web-1"),
  },
  Chapter {
    at: march(7, 3),
    title: "No ribbon to hop to",
    text: "api couldn't prove that it owns its name, so nothing was issued. This is the easy "
      + "kind of failure, since the renewal job knows that it failed.",
    subject: season.find("api-1"),
  },
  Chapter {
    at: march(13, 4),
    title: "One left behind",
    text: "All three mail servers reloaded without an error, but mx-2 landed right back where it "
      + "was. The file had never reached it.",
    subject: season.find("mx-2"),
  },
  Chapter {
    at: march(20, 22),
    title: "Ticket closed",
    text: "The shop was renewed, every server got the file, and not one step reported an error. "
      + "Now count the owls on the new ribbon.",
    subject: season.find("shop-3"),
  },
  Chapter {
    at: march(26, 0),
    title: "Late, but finished",
    text: "api passed on its fourth try, and both servers moved. The renewal that looked worst "
      + "is safe, and two that looked fine aren't.",
    subject: season.find("api-2"),
  },
  Chapter {
    at: april(1, 4),
    title: "Two more stragglers",
    text: "cdn-2 and cdn-4 are stuck on the same ribbon for different reasons. Only one of them "
      + "is holding the new file. Tap each to see why.",
    subject: season.find("cdn-2"),
  },
  Chapter {
    at: april(4, 16),
    title: "Off and on again",
    text: "A partner warned Tomas about mx-2, so he reloaded it and went back to his Sunday. "
      + "But a reload only reads what's on the disk.",
    subject: season.find("mx-2"),
  },
  Chapter {
    at: april(10, 5),
    title: "The near miss",
    text: "The partner wrote again, and on Friday night Tomas found the full disk. After a copy "
      + "and a reload, mx-2 hopped with six hours to spare.",
    tone: :uneasy,
    subject: season.find("mx-2"),
  },
  Chapter {
    at: april(17, 22),
    title: "The outage",
    text: "Thirty days after the shop was renewed, shop-3 ran out of ribbon. One customer in four "
      + "got a security warning, while the paperwork showed 60 days left.",
    tone: :bad,
    subject: season.find("shop-3"),
  },
  Chapter {
    at: april(19, 15),
    title: "One reload",
    text: "It took 35 hours to find, because every check of the file on disk looked perfect. "
      + "The fix was a single reload, which also finished March's renewal.",
    subject: season.find("shop-3"),
  },
  Chapter {
    at: your_turn,
    title: "Your turn",
    text: "Five renewals were issued, and four are finished. One server will go down on Thursday. "
      + "Which is it, and would a reload be enough to save it?",
    subject: loose_end,
  },
  thursday,
]

// The chapter that's up at the moment of these snapshots.
pub fn chapter_at(snapshots: [Snapshot]) -> Chapter {
  cdn = snapshots[loose_end.site]
  if not is_last_chapter(cdn.now) { return chapters[index_at(cdn.now)] }

  match ending(cdn, loose_end.seat) {
    :saved => Chapter {
      ..thursday,
      title: "Thursday: saved",
      text: "cdn-4 was saved. It got the new file and then a reload in time, so when the old "
        + "certificate ran out, nobody was serving it.",
    }
    :down => Chapter {
      ..thursday,
      title: "Thursday: down",
      text: "cdn-4 is down. It's still serving the old certificate, which has run out. Only a "
        + "reload with the new file on its disk will bring it back.",
      tone: :bad,
    }
    :came_back => Chapter {
      ..thursday,
      title: "Thursday: down and back",
      text: "cdn-4 went down and came back. Its visitors got a security warning from when the old "
        + "certificate ran out until it reloaded with the new file.",
      tone: :uneasy,
    }
  }
}

type Ending = saved | down | came_back

// What has become of a server, once its first certificate has expired.
fn ending(snapshot: Snapshot, seat: Size) -> Ending {
  spec events = snapshot.events
  spec expiry = snapshot.site.certificates[0].expires
  spec is_up = snapshot.now < snapshot.site.certificates[history.serving(events, seat)].expires
  claim (result == :down) == not is_up
  claim (result == :saved)
    == (is_up and any i, event in events {
      event.at <= expiry and history.serving(events[..i + 1], seat) > 0
    })

  proof history.has_moved_by(events, snapshot.moves, seat, expiry)
  if snapshot.is_down(seat) { return :down }
  expires = snapshot.site.certificates[0].expires
  was_in_time = snapshot.moves.any(move => move.seat == seat and move.at <= expires)
  if was_in_time { :saved } else { :came_back }
}

// The position of the latest chapter to have begun.
pub fn index_at(now: Minute) -> Int { chapters.count(chapter => chapter.at <= now) - 1 }

pub fn is_last_chapter(now: Minute) -> Bool { now >= thursday.at }

pub fn next_start(now: Minute) -> Minute {
  chapters.first_where(chapter => chapter.at > now)?.at else season.end
}

// Where playing from `now` pauses by itself.
pub fn next_pause(now: Minute, pauses_at_chapters: Bool) -> Minute {
  claim if now < your_turn { now < result <= your_turn }

  if pauses_at_chapters { return next_start(now) }
  if now < your_turn { your_turn } else { season.end }
}

pub fn previous_start(now: Minute) -> Minute {
  chapters.last_where(chapter => chapter.at < now)?.at else 0
}
