# Renewed and Actually Served

A replay of eight made-up weeks of certificate renewals, for showing new teammates how a site can go
down a month after it was renewed. Each certificate is a ribbon, and each server is an owl perched on
the one that it's really serving. Of the five sites, one goes by the book, one keeps failing
validation, one has a near miss, one has an outage, and one is left for the audience to solve.

    stet run --watch    # serves it at http://127.0.0.1:8080
    stet test           # needs Chromium, for the page tests
    stet prove
    stet release        # writes a static site to site/dist, which works in any folder

It's written in Stet, needs Node 22.15 or later to build, and has no server. Stet's pages are
experimental, and this one has only been tried in Chromium.

## Using it

- **Play** the season, which takes about a minute and a half at 1×. To talk over it, turn on
  **Pause at each chapter**.
- **Scrub** with the slider, or drag today's flag. Step by event or by chapter, or press a line of
  the log to go back to it. Each of these pauses the replay.
- **Tap an owl** to pause and see which step it missed, what's on its disk and what its visitors get.
- **Link to this moment** copies an address that opens at the same minute and server.
- **Guide** has the legend, the keys, and two `openssl` commands for catching a real straggler.

## Its rules

The proofs cover any season, and not just this one. They say nothing of a call that panics, as a
copy to a server that doesn't exist would. No proof covers what's drawn: page tests read that back.

**A server's time left comes from the certificate that it's serving.** That's proved of the count in
minutes. So is that a server is down exactly when that certificate has expired, and that a site's
"Actually served" is the least that any of its servers has. Rounding to days is only tested.

**A server moves only when it reloads with the new file.** It's proved that a step changes what a
server serves only if it's that server's reload, and then to the file on its disk, and that only a
successful copy changes that file. In a replay, it's proved that no server has moved unless it's had
both a copy and a reload by then. That the steps are replayed in order is only tested, against a
separate model on generated seasons.

**A renewal is finished only when its last server has moved.** It's proved to be called finished
exactly when a new certificate was issued and every server is serving the newest. The date that it
finished, and the totals, are only tested.

**A moment looks the same however it's reached.** All that's shown of the season is worked out afresh
from one number, the minute. Even the hops and the unrolling run on the season's clock. It's proved
that a moment holds just the events up to it, and that a jump within the season lands on its minute.
That the picture matches is only tested, by playing, jumping and rewinding to four moments and
comparing the words and where everything is.

**The card blames the right step.** It's proved that the copy is found to be the holdup exactly when
the server lacks the newest file, and that there's no holdup exactly when it's serving that file.
Telling a failed step from one that was never tried, and the card's words, are only tested.

## Where the brief was silent

- Certificates last 90 days. Time left is rounded down, and is in hours for the last two days.
- A server is a straggler once its copy or its reload has failed, or if it's still behind two days
  after the renewal. It still counts as one while it's down.
- A hop starts at the reload and lasts six hours of the season. The figures change at the reload, so
  an owl that has spread its wings already shows its new days. Stepping to an event stops once its
  motion is over.
- 1× is 18 hours a second. From a server's last day until it has landed, that drops to a third.
- A narrow screen keeps today in the middle, and slides the ribbons past it.

## The code

It's all in site/src, with each file's tests and styles beside it.

| Files | What they hold |
|-|-|
| sites, replay, diagnosis, progress, playhead | The rules, and their claims |
| season, story | The invented events, and the narration |
| camera, layout, pace | Where things are, and how fast they go |
| calendar, checklist, journal, bookmark | Times, cards, the log and links, as text |
| player, selection, keyboard | The page's state |
| app, views/ | What's drawn |

The stage has room for four servers and one renewal in each site.

Of Stet's parts it uses the look, icons, dialog, toasts, tooltips, shortcuts and code_view. It leaves
out data_table, since the log is a feed of buttons in one fixed order and has no columns, and
zoomable, since the stage lays itself out for the window and a drag on its ruler moves the time.
